/* A press anywhere but on a button goes through to the sea. */
.hud {
  position: absolute;
  inset: 0;
  display: flex;
  flex-direction: column;
  gap: 0.5rem;
  padding: 1rem 1.25rem;
  color: #fff;
  pointer-events: none;
  user-select: none;
}

button { pointer-events: auto; }

header {
  display: grid;
  grid-template-columns: 1fr minmax(0, 2fr) 1fr;
  align-items: start;
  gap: 0.4rem 1.5rem;
}

h1 { margin: 0; font-size: 1.35rem; line-height: 1.2; }
.overview { padding-top: 0.5rem; }

.tools { display: flex; justify-content: end; }
.tools button { color: #fff; touch-action: none; }

.day p {
  display: flex;
  gap: 0.9rem;
  margin: 0.15rem 0 0;
  font-size: 0.85rem;
  font-variant-numeric: tabular-nums;
  white-space: nowrap;
}

.day span { display: flex; align-items: center; gap: 0.3rem; }

.advice p {
  width: fit-content;
  margin: 0.6rem auto 0;
  padding: 0.45rem 1.1rem;
  border-radius: 1.2rem;
  background: rgb(8 32 58 / 0.8);
  line-height: 1.3;
  text-align: center;
}

.advice .urgent { background: #ffd9a8; color: #4a2104; }

/* game.stet measures this, and the whale is drawn above it. */
footer {
  position: relative;
  display: grid;
  grid-template: "turn party rise" / auto minmax(0, 1fr) auto;
  align-items: end;
  gap: 0.7rem 1rem;
  margin-top: auto;
}

.party { grid-area: party; display: grid; gap: 0.45rem; }

.followers {
  display: flex;
  justify-content: center;
  gap: 0.35rem;
  margin: 0;
  padding: 0;
  list-style: none;
}

.followers li {
  display: grid;
  flex: 0 1 7.4rem;
  min-width: 0;
  margin: 0;
  padding: 0.35rem 0.55rem 0.5rem;
  border-radius: 10px;
  background: rgb(18 52 86 / 0.75);
  font-size: 0.85rem;
  line-height: 1.25;
}

.followers small { color: #d5e8f5; font-size: 0.85em; }

/* It keeps its height whatever it says, so that the cards don't jump. */
.forecast {
  min-height: 1.25em;
  margin: 0;
  color: #ffd9a8;
  font-size: 0.85em;
  font-variant-numeric: tabular-nums;
  white-space: nowrap;
}

.forecast.safe { color: #a8f3ee; }

.breath { height: 4px; margin-top: 0.3rem; border-radius: 2px; background: rgb(255 255 255 / 0.15); }
.breath div { height: 100%; border-radius: inherit; background: currentColor; }

.pad {
  height: 3.6rem;
  padding-inline: 1.5rem;
  border: 1px solid rgb(190 235 255 / 0.35);
  border-radius: 99px;
  background: rgb(18 52 86 / 0.75);
  color: #fff;
  font-size: 1rem;
  touch-action: none;
}

.turn { grid-area: turn; }
.rise { grid-area: rise; background: #a8f3ee; color: #08203a; }
.rise.held { background: #fff; box-shadow: 0 0 28px #7becff; }

/* It floats over the footer, so that nothing moves when it comes and goes. */
.hurry { position: absolute; inset: auto 0 calc(100% + 0.6rem) auto; height: 3rem; }
.hurry[aria-pressed="true"] { background: #fff; color: #08203a; box-shadow: 0 0 28px #7becff; }
.hurry[aria-pressed="true"]::after { content: "×4" / ""; font-weight: 700; }

@media (max-width: 1160px) {
  .followers li { flex-basis: 5.6rem; }
  .forecast { min-height: 2.5em; }
  .forecast span { display: block; }
}

/* The ice is drawn low enough for this to fit in the sky. See `headroom` in scene.stet. */
@media (max-width: 820px) and (orientation: portrait) {
  .hud { gap: 0.25rem; padding: 0.7rem; }
  header { grid-template-columns: 1fr auto; }
  .overview { grid-area: 2 / 1 / 3 / 3; padding-top: 0; }
  h1 { font-size: 1.1rem; }
  .advice p { margin-top: 0; padding-block: 0.25rem; font-size: 0.9rem; }
}

/* There's no room for six cards between the buttons. Hurry would float over the whale, so a place
   is kept for it in their row. */
@media (max-width: 820px) and (orientation: portrait), (max-width: 820px) and (min-height: 521px) {
  footer { grid-template: "party party party" "turn hurry rise" / 4fr 5fr 7fr; column-gap: 0.3rem; }
  .pad { gap: 0.3rem; min-width: 0; padding-inline: 0; }
  .hurry { position: static; grid-area: hurry; height: auto; align-self: stretch; }
  .followers { gap: 0.2rem; }
  .followers li { padding-inline: 0.3rem; font-size: 0.75rem; }
}

/* The daylight and the blows go under the tools, and the cards stand three to a row. */
@media (max-width: 359px) {
  .hud { padding-top: 0; }
  header { align-items: center; gap: 0; }
  h1 { font-size: 1rem; }
  .day { display: contents; }
  .day p { grid-area: 2 / 1 / 3 / 3; margin: 0 0 0.15rem; }
  .overview { grid-row: 3; }
  .advice p { padding-inline: 0.6rem; }
  .followers { flex-wrap: wrap; }
  .followers li { flex-basis: 32%; }
  .pad :global(svg) { display: none; }
}

/* These phones are short as well, so a card's words go on two lines and not four. */
@media (min-width: 320px) and (max-width: 359px) {
  .followers li { grid-template-columns: 1fr auto; align-items: baseline; padding-block: 0.2rem 0.35rem; }
  .forecast, .breath { grid-column: span 2; }
  .forecast { min-height: 1.25em; }
  .forecast span { display: inline; }
}

@media (max-height: 520px) {
  .hud { gap: 0; padding: 0.4rem 0.8rem; }
  h1 { font-size: 1rem; }
  .advice p { padding-block: 0.15rem; font-size: 0.8rem; }
  .followers { display: none; }
  .pad { height: 3rem; }
}

/* The advice goes between the buttons, and the footer is high enough to hold the longest. */
@media (max-height: 520px) and (orientation: landscape) {
  .advice { position: absolute; inset: auto 10.6rem 1.75rem 7.6rem; }
}

@media (max-height: 520px) and (orientation: landscape) and (max-width: 739px) {
  footer { column-gap: 0.5rem; min-height: 3.8rem; }
  .pad { padding-inline: 0.8rem; }
  .advice { inset-inline: 6.5rem 9.6rem; }
}
