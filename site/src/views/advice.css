.advice {
  display: grid;
  gap: 0.45rem;
  padding: 0.6rem 0.7rem;
  border-radius: 0.6rem;
  background: #fff0bf;
  font-size: 0.92rem;
  line-height: 1.3;
}

.notice { background: var(--ketchup); color: white; }
.key { min-height: 2.4rem; padding-inline: 0.4rem; font-size: inherit; line-height: 1.05; white-space: normal; }
.hint-slot:not(:has(.advice)) { position: absolute; }
