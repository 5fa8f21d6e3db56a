/* A play has to show all at once, so each layout sizes its drawings by the height that's left. */
.courtside {
  --width: min((100dvh - 5rem) * 1.66, (100dvh - 18rem) * 3);
  display: grid;
  grid-template: "stage stage stage" "left overhead right" / 1fr 35% 1fr;
  gap: 0.75rem 2rem;
  align-items: center;
  width: min(100%, var(--width));
  margin-inline: auto;
}
.courtside.ready { width: min(100%, max(56rem, var(--width))); }

.stage { grid-area: stage; position: relative; aspect-ratio: 1000 / 330; overflow: hidden; border-radius: var(--radius); }
.left { grid-area: left; min-width: 0; }
.right { grid-area: right; min-width: 0; }
.overhead { grid-area: overhead; }
.courtside:not(.ready) .overhead { cursor: crosshair; touch-action: none; }

.shout {
  position: absolute;
  inset: 4% 3% auto auto;
  max-width: 68%; /* The rest is for the word to run. */
  padding: 0.25em 0.8em;
  border-radius: 1em 1em 0 1em;
  background: #fff;
  color: #07120f;
  font-size: clamp(0.7rem, 1.4vw, 1.1rem);
  font-weight: 700;
}

.blast {
  position: absolute;
  inset: 0;
  display: grid;
  place-content: end center;
  max-width: none;
  padding: 1%;
  border: 4px solid var(--primary);
  border-radius: inherit;
  color: var(--primary);
  font-size: clamp(1rem, 2.5vw, 2rem);
  font-style: italic;
  text-shadow: 0 0 3px #000, 0 2px 6px #000;
  font-weight: 800;
}

.paused {
  position: absolute;
  inset: 0;
  display: grid;
  place-content: center;
  gap: 0.75rem;
  background: #07120fd0;
  text-align: center;
}

@media (max-width: 44rem) and (orientation: portrait) {
  .courtside { --width: 100%; --view: min(100vw, 65dvh); --pads: 14.5rem; grid-template: "stage stage" "overhead overhead" "left right" / 5fr 4fr; gap: 0.6rem; align-items: start; }
  .courtside.ready { grid-template: "stage" "left" "right" "overhead" / 1fr; gap: 1rem; }
  .stage { justify-self: center; width: min(100%, var(--view)); }
  .courtside:not(.ready) .overhead { justify-self: center; width: min(100%, (100dvh - var(--view) * 0.33 - var(--pads) - 5.25rem) * 1.3); }
}

@media (max-width: 44rem) and (max-height: 40rem) and (orientation: portrait) {
  .courtside { --pads: 10.25rem; }
}

/* In a play, a phone on its side has the view and the map in one row, and a pad under each thumb. */
@media (max-height: 32rem) and (orientation: landscape) {
  .courtside { --width: 56rem; }

  /* Before it starts, the drawings give up width so that the three levels fit in a row. */
  .courtside.ready {
    grid-template-areas: "left stage right" "left overhead right";
    grid-template-columns: minmax(24%, 1fr) minmax(0, min(48%, (100dvh - 4.5rem) * 1.28)) minmax(min(14.5rem, 43%), 1fr);
    gap: 0.4rem 0.6rem;
  }
  .ready .overhead { justify-self: center; width: 58%; }

  /* The map is as tall as the view when it's 0.43 times as wide. */
  .courtside:not(.ready) {
    --view: min((100% - 0.4rem) / 1.43, (100dvh - 10.1rem) * 3.03);
    grid-template-areas: ". stage stage . overhead ." "left left right right right right";
    grid-template-columns: 1fr calc(var(--view) * 0.75) calc(var(--view) * 0.25) 0.4rem calc(var(--view) * 0.43) 1fr;
    gap: 0.4rem 0;
  }
  .courtside:not(.ready) .right { padding-left: 0.8rem; }
}
