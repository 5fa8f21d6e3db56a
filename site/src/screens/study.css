.study { display: grid; grid-template-columns: 1fr 1fr; gap: 1rem 1.5rem; }
.stack { --gap: 0.55rem; min-width: 0; align-content: start; }

.counter {
  display: grid;
  place-content: center;
  width: 1.7rem;
  height: 1.7rem;
  border-radius: 0.35rem;
  background: var(--lesson);
  color: #07120f;
  font-weight: 700;
}

.account { min-height: 5.7rem; margin: 0; padding: 0; }
h3 { margin-bottom: 0.2rem; font-size: 1.1rem; }

figure { position: relative; margin: 0; overflow: hidden; border-radius: var(--radius); }
figcaption {
  position: absolute;
  inset: auto auto 0.3rem 0.3rem;
  margin: 0;
  padding: 0.1rem 0.6rem;
  border-radius: 1rem;
  background: #07120fd9;
  color: #fff;
  font-size: clamp(0.65rem, 1.6vw, 0.8rem);
}
.suggested figcaption { color: var(--suggested); }

.scrubber { display: flex; align-items: center; gap: 0.75rem; }
.scrubber input { flex: 1; }
.clock { min-width: 3.6rem; font-variant-numeric: tabular-nums; text-align: end; }

.legend { display: flex; flex-wrap: wrap; gap: 0.2rem 1.1rem; margin: 0; padding: 0; list-style: none; font-size: 0.8rem; }
.legend li { display: flex; align-items: center; gap: 0.4rem; margin: 0; }
.legend li::before { content: ""; width: 1.2rem; height: 3px; background: var(--seen); }
.legend .unseen::before { background: var(--unseen); }
.legend .own::before { background: #fff; }
.legend .suggested::before { background: var(--suggested); }
.legend .guide::before { height: 0.4rem; border-radius: 0.2rem; background: var(--guide); }
.legend .stretch::before { height: 0.8rem; opacity: 0.5; }

@media (max-width: 50rem) {
  .study { grid-template-columns: 1fr; }
}
