.commentary {
  display: grid;
  gap: 0.4rem;
  padding: 0.8rem 1rem;
  border: 1px solid #ffffff22;
  border-radius: var(--radius);
  background: #0b262ce6;
  color: #e6f3f0;
  font-size: 0.92rem;
  line-height: 1.35;
}

h3.eyebrow { margin-top: 0.2rem; color: #ffab91; }
b { color: var(--butter); }
.china { color: #8dbbff; }
ul { display: grid; gap: 0.2rem; margin: 0; padding: 0; list-style: none; }
li { margin: 0; }
.reason { color: #a9c9c5; font-size: 0.82rem; }

@variant compact {
  .commentary { grid-area: commentary; }
}
