h2 { margin: 0; font: 500 2rem var(--font-heading); }
ul { display: grid; margin: 1rem 0 0; padding: 0; list-style: none; }
li { margin: 0; }

.roll { gap: 0.25rem; padding-bottom: 1rem; border-bottom: 1px solid rgb(190 235 255 / 0.2); }
.roll li { display: flex; justify-content: space-between; align-items: baseline; gap: 1rem; }
.roll small { color: #b9d6ea; white-space: nowrap; }

.how { gap: 0.6rem; color: #cfe4f3; }
.how b { color: #fff; }

/* The buttons stay in view, so that giving one the focus doesn't scroll the dialog. */
footer {
  position: sticky;
  bottom: 0;
  display: flex;
  flex-wrap: wrap;
  justify-content: end;
  gap: 0.5rem;
  margin-top: 0.75rem;
  padding-block: 0.75rem 1rem;
  border-top: 1px solid rgb(190 235 255 / 0.2);
  background: inherit;
}

footer .ghost { margin-right: auto; }
footer .primary { min-width: 6rem; }
