h2 { font-size: 1.6rem; }
dl { display: grid; grid-template-columns: auto 1fr; gap: 0.6rem 0.8rem; align-items: center; }
dt { display: flex; gap: 0.25rem; }
dt, dd { margin: 0; }
kbd { flex: 1; min-width: 2rem; padding: 0.3rem 0.4rem; color: var(--foreground); font-size: 0.9rem; text-align: center; }

form { --gap: 0.6rem; }
.segmented { display: flex; flex-wrap: wrap; width: 100%; }
.segmented button { flex: 1; }
.promise { min-height: 2lh; }
.start { width: 100%; min-height: 3.25rem; font-size: 1.1rem; }

@media (pointer: coarse) {
  dl { display: none; }
}
