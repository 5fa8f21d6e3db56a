.pad { display: grid; grid-template-columns: 1fr 1fr; gap: 0.5rem; font-variant-numeric: tabular-nums; }
.both { grid-column: 1 / -1; }
[role="status"] { text-align: end; }

button { width: 100%; min-width: 0; min-height: 3rem; padding-inline: 0.25rem; touch-action: none; user-select: none; -webkit-user-select: none; }
button[aria-pressed="true"] { box-shadow: inset 0 0 0 2px var(--primary); background: var(--selected); }
kbd { color: inherit; font-weight: 700; }
.whistle { min-height: 7.5rem; font-size: 1.5rem; font-weight: 700; }

@media (pointer: coarse), (max-width: 56rem) {
  kbd { display: none; }
}
