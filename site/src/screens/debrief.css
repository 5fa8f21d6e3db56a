.debrief { padding-bottom: 2rem; }

hgroup { flex: 1 1 22rem; gap: 0.1rem; outline: none; }
h2 { font-size: clamp(1.35rem, 4vw, 1.9rem); }
hgroup p { color: var(--suggested); }
h3 { margin-top: 1rem; font-size: 1.15rem; }

.tally { display: grid; grid-template-columns: repeat(4, 1fr); gap: 0.6rem; }
.tally div {
  display: grid;
  grid-template-columns: auto 1fr;
  column-gap: 0.8rem;
  align-content: start;
  padding: 0.55rem 0.9rem;
  border-radius: var(--radius);
  background: var(--muted);
}
.tally dt { color: var(--foreground); font-weight: 600; }
.tally dd { margin: 0; font-size: 0.8rem; }
.tally .by-guide { grid-column: 2; color: var(--guide); }
.tally .total { grid-area: 1 / 1 / 3; color: var(--lesson); font-size: 2.1rem; font-weight: 700; line-height: 1.2; }

.kept-up { display: flex; flex-wrap: wrap; gap: 0.1rem 1.25rem; align-items: baseline; max-width: none; }
.kept-up b { font-size: 1.1rem; }
.kept-up .suggested { color: var(--suggested); }

@media (max-width: 50rem) {
  .tally { grid-template-columns: 1fr 1fr; }
}
