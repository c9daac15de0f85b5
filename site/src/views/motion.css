/* A browser that takes a glider for a new one still starts it from where it was. */
@starting-style {
  .glider { --x: var(--last-x) !important; --y: var(--last-y) !important; }
}
