.tally {
  display: flex;
  flex-wrap: wrap;
  justify-content: center;
  gap: 0 1em;
  margin: 0;
  padding: 0;
  list-style: none;
  font-size: 0.85rem;
  font-variant-numeric: tabular-nums;
  white-space: nowrap;
}

li { margin: 0; }
.none { opacity: 0.6; }

@media (max-width: 319px) {
  .tally { column-gap: 0.45em; }
}
