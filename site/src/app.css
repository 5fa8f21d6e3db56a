.page { max-width: 96rem; margin-inline: auto; padding: 0 clamp(0.6rem, 2vw, 1.5rem) 0.75rem; }
header { flex-wrap: nowrap; height: 3.25rem; }
h1 { display: flex; align-items: center; gap: 0.4rem; color: var(--primary); font-size: 1.35rem; }

@media (max-height: 32rem) and (orientation: landscape) {
  header { height: 2.5rem; }
}

/* On a touch screen the buttons are bigger, and a scroll bar may take some of the width too. */
@media (width < 22rem) {
  header { gap: 0.25rem; }
}
