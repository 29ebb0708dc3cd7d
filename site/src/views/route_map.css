figure { margin: 0; }

canvas {
  display: block;
  width: 100%;
  height: clamp(15rem, 38vh, 26rem);
  border-radius: 14px;
  outline: 1px solid var(--border);
}

figcaption {
  display: flex;
  flex-wrap: wrap;
  justify-content: center;
  gap: 0.2rem 1.3rem;
  margin-top: 0.5rem;
  color: var(--muted-foreground);
  font-size: 0.8rem;
}

span { display: flex; align-items: center; gap: 0.4rem; }
b { color: #ffd9a8; font-size: 1.2rem; line-height: 1; }
.open, .frozen { width: 13px; height: 13px; border: 2px solid #fff; border-radius: 50%; }
.frozen { background: #b4d3e6; }
.back { width: 22px; border-top: 3px dotted #fff; }
.shades { width: 34px; height: 10px; border-radius: 2px; background: linear-gradient(90deg, #4c7e92, #194c7a, #112b4a); }

@media (max-width: 560px) {
  canvas { height: 36rem; }
}

/* Six names need this much, so the map takes the page's margins. */
@media (max-width: 319px) {
  canvas { width: 280px; max-width: none; margin-inline: calc(50% - 140px); }
}
