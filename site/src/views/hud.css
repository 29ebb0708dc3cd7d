/* A press anywhere but on a button goes through to the sea. */
.hud {
  position: absolute;
  inset: 0;
  display: flex;
  flex-direction: column;
  gap: 0.5rem;
  padding: 1rem 1.25rem;
  color: #fff;
  pointer-events: none;
  user-select: none;
}

button { pointer-events: auto; }

header {
  display: grid;
  grid-template-columns: 1fr minmax(0, 2fr) 1fr;
  align-items: start;
  gap: 0.4rem 1.5rem;
}

h1 { margin: 0; font-size: 1.35rem; line-height: 1.2; }
.overview { padding-top: 0.5rem; }

.tools { display: flex; justify-content: end; }
.tools button { color: #fff; touch-action: none; }

.day p {
  display: flex;
  gap: 0.9rem;
  margin: 0.15rem 0 0;
  font-size: 0.85rem;
  font-variant-numeric: tabular-nums;
  white-space: nowrap;
}

.day span { display: flex; align-items: center; gap: 0.3rem; }

.advice p {
  width: fit-content;
  margin: 0.6rem auto 0;
  padding: 0.45rem 1.1rem;
  border-radius: 1.2rem;
  background: rgb(8 32 58 / 0.8);
  line-height: 1.3;
  text-align: center;
}

.advice .urgent { background: #ffd9a8; color: #4a2104; }

/* `footer_height` measures this, and the whale is drawn above it. */
footer {
  position: relative;
  display: grid;
  grid-template: "turn party rise" / auto minmax(0, 1fr) auto;
  align-items: end;
  gap: 0.7rem 1rem;
  margin-top: auto;
}

.party { grid-area: party; display: grid; gap: 0.45rem; }

.followers {
  display: flex;
  justify-content: center;
  gap: 0.35rem;
  margin: 0;
  padding: 0;
  list-style: none;
}

.followers li {
  display: grid;
  flex: 0 1 7.4rem;
  min-width: 0;
  margin: 0;
  padding: 0.35rem 0.55rem 0.5rem;
  border-radius: 10px;
  background: rgb(18 52 86 / 0.75);
  font-size: 0.85rem;
  line-height: 1.25;
}

.followers small { color: #d5e8f5; font-size: 0.85em; }

/* It keeps its height whatever it says, so that the cards don't jump. */
.forecast {
  min-height: 1.25em;
  margin: 0;
  color: #ffd9a8;
  font-size: 0.85em;
  font-variant-numeric: tabular-nums;
  white-space: nowrap;
}

.forecast.safe { color: #a8f3ee; }

.breath { height: 4px; margin-top: 0.3rem; border-radius: 2px; background: rgb(255 255 255 / 0.15); }
.breath div { height: 100%; border-radius: inherit; background: currentColor; }

.pad {
  height: 3.6rem;
  padding-inline: 1.5rem;
  border: 1px solid rgb(190 235 255 / 0.35);
  border-radius: 99px;
  background: rgb(18 52 86 / 0.75);
  color: #fff;
  font-size: 1rem;
  touch-action: none;
}

.turn { grid-area: turn; }
.rise { grid-area: rise; background: #a8f3ee; color: #08203a; }
.rise.held { background: #fff; box-shadow: 0 0 28px #7becff; }

/* It floats over the footer, so that nothing moves when it comes and goes. */
.hurry { position: absolute; inset: auto 0 calc(100% + 0.6rem) auto; height: 3rem; }
.hurry[aria-pressed="true"] { background: #fff; color: #08203a; box-shadow: 0 0 28px #7becff; }
.hurry[aria-pressed="true"]::after { content: "×4" / ""; font-weight: 700; }

/* The rules above are for a roomy screen with wide cards. layout.stet says what any other screen
   is, and the rules below go by its names. Where two of them apply, the later one wins. */

/* THE SHAPE. A screen has just one. */

/* The strip goes under the title and the tools. */
.hud.shape-upright { gap: 0.25rem; padding: 0.7rem; }
.shape-upright header { grid-template-columns: 1fr auto; }
.shape-upright .overview { grid-area: 2 / 1 / 3 / 3; padding-top: 0; }
.shape-upright h1 { font-size: 1.1rem; }
.shape-upright .advice p { margin-top: 0; padding-block: 0.25rem; font-size: 0.9rem; }

/* There's no room for six cards between the buttons. Hurry would float over the whale, so a place
   is kept for it in their row. */
.shape-upright footer,
.shape-boxy footer { grid-template: "party party party" "turn hurry rise" / 4fr 5fr 7fr; column-gap: 0.3rem; }
.shape-upright .pad,
.shape-boxy .pad { gap: 0.3rem; min-width: 0; padding-inline: 0; }
.shape-upright .hurry,
.shape-boxy .hurry { position: static; grid-area: hurry; height: auto; align-self: stretch; }

/* The advice goes between the buttons, and the footer is high enough to hold the longest. */
.shape-sideways .advice { position: absolute; inset: auto 10.6rem 1.75rem 7.6rem; }

.shape-tight_sideways .advice { position: absolute; inset: auto 9.6rem 1.75rem 6.5rem; }
.shape-tight_sideways footer { column-gap: 0.5rem; min-height: 3.8rem; }
.shape-tight_sideways .pad { padding-inline: 0.8rem; }

/* THE CARDS. A screen has just one kind. */

.cards-slim .followers li { flex-basis: 5.6rem; }

.cards-small .followers { gap: 0.2rem; }
.cards-small .followers li { flex-basis: 5.6rem; padding-inline: 0.3rem; font-size: 0.75rem; }

.cards-three_flat .followers,
.cards-three_tall .followers { flex-wrap: wrap; gap: 0.2rem; }
.cards-three_flat .followers li,
.cards-three_tall .followers li { flex-basis: 32%; padding-inline: 0.3rem; font-size: 0.75rem; }

/* These three break the forecast over two lines. */
.cards-slim .forecast,
.cards-small .forecast,
.cards-three_tall .forecast { min-height: 2.5em; }
.cards-slim .forecast span,
.cards-small .forecast span,
.cards-three_tall .forecast span { display: block; }

/* These phones are short as well, so a card's words go on two lines and not four. */
.cards-three_flat .followers li { grid-template-columns: 1fr auto; align-items: baseline; padding-block: 0.2rem 0.35rem; }
.cards-three_flat .forecast,
.cards-three_flat .breath { grid-column: span 2; }

.cards-hidden .followers { display: none; }

/* A NARROW SCREEN. The daylight and the blows go under the tools, and the buttons have no icons. */

.hud.is-narrow { padding-top: 0; }
.is-narrow header { align-items: center; gap: 0; }
.is-narrow h1 { font-size: 1rem; }
.is-narrow .day { display: contents; }
.is-narrow .day p { grid-area: 2 / 1 / 3 / 3; margin: 0 0 0.15rem; }
.is-narrow .overview { grid-row: 3; }
.is-narrow .advice p { padding-inline: 0.6rem; }
.is-narrow .pad :global(svg) { display: none; }

/* A LOW SCREEN. */

.hud.is-low { gap: 0; padding: 0.4rem 0.8rem; }
.is-low h1 { font-size: 1rem; }
.is-low .advice p { padding-block: 0.15rem; font-size: 0.8rem; }
.is-low .pad { height: 3rem; }
