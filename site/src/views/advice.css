.advice {
  display: grid;
  gap: 0.45rem;
  padding: 0.6rem 0.7rem;
  border-radius: 0.6rem;
  background: #fff0bf;
  font-size: 0.92rem;
  line-height: 1.3;
  scroll-margin-top: 4rem;
}

.notice { background: var(--ketchup); color: white; }
.key { min-height: 2.4rem; padding-inline: 0.4rem; font-size: inherit; line-height: 1.05; white-space: normal; }
.hint-slot:not(:has(.advice)) { position: absolute; }

/* With no room to spare, advice lies over the words of the dinner's note, so nothing has to move. */
@variant compact {
  .notice, .hint-slot { z-index: 1; grid-area: 1 / 1; display: grid; align-self: stretch; margin: -0.5rem -0.3rem -0.5rem -0.6rem; }
  .advice { align-content: center; gap: 0.25rem; padding: 0.25rem 0.5rem; font-size: 0.85rem; line-height: 1.2; }
  .key { min-height: 2.1rem; }
}

@variant narrow {
  .advice { font-size: 0.78rem; }
}

@variant tiny {
  .notice, .hint-slot { margin: -0.2rem -0.1rem -0.2rem -0.45rem; }
}
