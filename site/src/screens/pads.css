.pad { display: grid; grid-template-columns: 1fr 1fr; gap: 0.5rem; font-variant-numeric: tabular-nums; }
.both { grid-column: 1 / -1; }
[role="status"] { text-align: end; }
[role="timer"], [role="status"] { font-size: min(1em, 3.75vw); white-space: nowrap; }

button { width: 100%; min-width: 0; min-height: 3rem; padding-inline: 0.25rem; touch-action: none; user-select: none; -webkit-user-select: none; }
button[aria-pressed="true"] { box-shadow: inset 0 0 0 2px var(--primary); background: var(--selected); }
kbd { color: inherit; font-weight: 700; }
.whistle { min-height: 7.5rem; font-size: 1.5rem; font-weight: 700; }

@media (pointer: coarse), (max-width: 56rem) {
  kbd { display: none; }
}

/* On a short screen the map needs the room, and the help has this hint too. */
@media (max-height: 40rem) {
  small { display: none; }
}

@media (max-width: 44rem) and (max-height: 40rem) and (orientation: portrait) {
  .whistle { min-height: 4.75rem; }
}

/* On a phone on its side, each pad is two buttons high. */
@media (max-height: 32rem) and (orientation: landscape) {
  .pad { gap: 0.4rem; }
  .moves { grid-template-columns: 1fr 1fr 1fr; }
  .moves button.both { grid-area: 1 / 3 / 3; white-space: normal; }
  .whistles { grid-template-columns: 1fr 1.3fr; grid-template-rows: 1.3rem 1.3rem auto; }
  .whistles .both { grid-column: 1; }
  .whistles .whistle { grid-area: 1 / 2 / 4; min-height: 0; }
  [role="timer"], [role="status"] { text-align: center; }
}
