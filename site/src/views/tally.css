.tally {
  display: flex;
  justify-content: center;
  gap: 1.1em;
  margin: 0;
  padding: 0;
  list-style: none;
  font-size: 0.85rem;
  font-variant-numeric: tabular-nums;
  white-space: nowrap;
}

li { margin: 0; }
.none { opacity: 0.6; }
