.menu {
  position: absolute;
  inset: 0;
  display: flex;
  flex-direction: column;
  justify-content: space-between;
  gap: 1rem;
  padding: 1.5vh 1.25rem 1.25rem;
  overflow-y: auto;
  color: #fff;
  text-align: center;
}

h1 { margin: 0; font-size: clamp(1.8rem, min(7.5vh, 11vw), 5rem); font-weight: 500; line-height: 1.1; }
hgroup p { margin: 0.2rem 0 0; color: #fff; font-size: 1.05rem; text-shadow: 0 1px 3px #0b2450, 0 0 12px #0b2450; }

nav { display: grid; justify-items: center; gap: 1rem; }

.begin {
  height: 3.2rem;
  padding-inline: 2rem;
  border-radius: 99px;
  font-size: 1.1rem;
}

.levels { display: flex; flex-wrap: wrap; justify-content: center; gap: 0.45rem; width: 100%; }

.level {
  display: grid;
  flex: 0 1 10.2rem;
  justify-items: center;
  gap: 0.1rem;
  padding: 0.6rem 0.3rem;
  border: 1px solid rgb(190 235 255 / 0.2);
  border-radius: 12px;
  background: rgb(14 44 76 / 0.82);
  transition: background 0.15s, translate 0.15s;
}

.daily { border-color: rgb(255 212 94 / 0.55); }
.level:hover { background: #1b5080; translate: 0 -2px; }
.level b { font: 600 1.05rem var(--font-heading); }
.level small { color: #b9d6ea; }

@media (max-width: 560px), (max-height: 520px) {
  .menu { padding-inline: 0.7rem; }
  hgroup p { font-size: 0.9rem; }
  .level { flex-basis: 7.1rem; padding-block: 0.4rem; }
  .level b { font-size: 0.85rem; }
  .level small { font-size: 0.7rem; }
}
