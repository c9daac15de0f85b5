.calendar { width: 50rem; }
header { display: flex; flex-wrap: wrap; align-items: center; gap: 0.3rem 1rem; }
h2 { flex: 1; white-space: nowrap; }
.total { color: var(--faded-ink); white-space: nowrap; }
.week { display: grid; grid-template-columns: repeat(7, minmax(0, 1fr)); gap: 0.4rem; margin-top: 0.4rem; }

.day {
  display: grid;
  grid-template-columns: minmax(0, 1fr);
  gap: 0.2rem;
  padding: 0.4rem 0.25rem 0.5rem;
  border: 2px solid #eadcc3;
  border-radius: 0.7rem;
  background: white;
  color: var(--faded-ink);
  font-size: 0.9rem;
  text-align: center;
}

.day:hover { border-color: var(--coral); }
.day[aria-current="true"] { border-color: var(--ink); background: #fff0bf; color: var(--ink); }
.menu { display: flex; align-items: end; justify-content: center; height: 3rem; }
.menu span { flex: 0 1 3rem; min-width: 0; }
.potluck { display: flex; align-items: center; gap: 1rem; color: var(--faded-ink); font-size: 0.9rem; }
.potluck button { flex: none; }

/* This goes by the room for seven days in a row, and not by the page's layout. */
@media (max-width: 36rem) {
  .total { flex-basis: 100%; order: 1; }
  .week { grid-template-columns: repeat(4, minmax(0, 1fr)); }
}
