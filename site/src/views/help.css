.help { width: 44rem; }
header { display: flex; align-items: center; justify-content: space-between; }

.rule {
  display: flex;
  flex-wrap: wrap;
  align-items: center;
  gap: 0.2rem 1rem;
  padding-top: 0.7rem;
  border-top: 2px dashed #e3d2b6;
  font-size: 0.92rem;
}

.rule > :first-child { flex: 1 1 16rem; }
.example { display: flex; flex: 0 1 16rem; align-items: center; justify-content: center; font-size: 1.3rem; }
.example span { flex: 0 1 2.9rem; }
.help :global(dl.shortcuts) { display: flex; flex-wrap: wrap; gap: 0.3rem 1.2rem; font-size: 0.9rem; }
