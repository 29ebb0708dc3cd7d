.results {
  position: absolute;
  inset: 0;
  display: grid;
  padding: 1.25rem;
  overflow-y: auto;
  color: #fff;
  background: linear-gradient(#123157, var(--background) 45%);
}

.page {
  display: grid;
  grid-template-columns: minmax(0, 1fr);
  gap: 0.9rem;
  width: min(100%, 72rem);
  margin: auto;
}

header {
  display: flex;
  flex-wrap: wrap;
  justify-content: space-between;
  align-items: center;
  gap: 0.7rem 2rem;
}

h1 { margin: 0; outline: none; font-size: clamp(1.6rem, 4vw, 2.3rem); font-weight: 500; }
hgroup p { display: flex; flex-wrap: wrap; align-items: center; gap: 0 0.7rem; margin: 0; }
hgroup :global(.stars) { font-size: 1.4rem; }
