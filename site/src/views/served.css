.served { width: 29rem; text-align: center; }

/* The room is a pool of lamplight, and its lower edge is a gingham tablecloth. */
.dining-room {
  display: flex;
  justify-content: center;
  gap: 0.5rem;
  padding: 1.3rem 1rem 2.4rem;
  overflow: hidden;
  border: 3px solid var(--ink);
  border-radius: 1rem;
  background:
    repeating-linear-gradient(90deg, #dd4a3070 0 1.1rem, transparent 0 2.2rem) bottom / 100% 3.3rem no-repeat,
    repeating-linear-gradient(#f0ab9a 0 1.1rem, var(--paper) 0 2.2rem) bottom / 100% 3.3rem no-repeat,
    radial-gradient(circle at 50% 60%, #ffeeb0, #6fb5a0 45%, var(--wall));
}

.helping { flex: 0 1 8.5rem; animation: set-down 600ms ease-in backwards; }
.helping:nth-child(2) { animation-delay: 150ms; }
.helping:nth-child(3) { animation-delay: 300ms; }
.award { font-size: 2.6rem; animation: shine 400ms 500ms cubic-bezier(0.3, 1.8, 0.6, 1) backwards; }
.choices { display: flex; flex-wrap: wrap; justify-content: center; gap: 0.6rem; }

@keyframes set-down {
  from { translate: 0 -130%; }
  60% { translate: 0 0; }
  80% { translate: 0 -8%; }
}

@keyframes shine {
  from { scale: 0; }
}
