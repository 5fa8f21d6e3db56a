/* The whole screen has to show at once, so its width is limited by the window's height. */
.courtside {
  display: grid;
  grid-template: "stage stage stage" "left overhead right" / 1fr 35% 1fr;
  gap: 0.75rem 2rem;
  align-items: center;
  width: min(100%, max(56rem, (100dvh - 5rem) * 1.66));
  margin-inline: auto;
}

.stage { grid-area: stage; position: relative; aspect-ratio: 1000 / 330; overflow: hidden; border-radius: var(--radius); }
.left { grid-area: left; min-width: 0; }
.right { grid-area: right; min-width: 0; }
.overhead { grid-area: overhead; }
.courtside:not(.ready) .overhead { cursor: crosshair; touch-action: none; }

.shout {
  position: absolute;
  inset: 4% 3% auto auto;
  padding: 0.25em 0.8em;
  border-radius: 1em 1em 0 1em;
  background: #fff;
  color: #07120f;
  font-size: clamp(0.7rem, 1.4vw, 1.1rem);
  font-weight: 700;
}

.blast {
  position: absolute;
  inset: 0;
  display: grid;
  place-content: end center;
  max-width: none;
  padding: 1%;
  border: 4px solid var(--primary);
  border-radius: inherit;
  color: var(--primary);
  font-size: clamp(1rem, 2.5vw, 2rem);
  font-style: italic;
  text-shadow: 0 0 3px #000, 0 2px 6px #000;
  font-weight: 800;
}

.paused {
  position: absolute;
  inset: 0;
  display: grid;
  place-content: center;
  gap: 0.75rem;
  background: #07120fd0;
  text-align: center;
}

@media (max-width: 44rem) and (orientation: portrait) {
  .courtside { grid-template: "stage stage" "overhead overhead" "left right" / 5fr 4fr; gap: 0.6rem; align-items: start; }
  .courtside.ready { grid-template: "stage" "left" "right" "overhead" / 1fr; gap: 1rem; }
}

/* A phone on its side has a pad under each thumb. */
@media (max-height: 32rem) and (orientation: landscape) {
  .courtside { grid-template: "left stage right" "left overhead right" / 1fr 48% 1fr; gap: 0.4rem 0.6rem; }
  .overhead { justify-self: center; width: 58%; }
}
