.results {
  position: absolute;
  inset: 0;
  overflow-y: auto;
  padding: 1.25rem;
  background: rgb(5 22 44 / 0.88);
}
