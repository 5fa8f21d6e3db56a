.progress { margin-block: 1.5rem; padding-top: 1.5rem; border-top: 1px solid var(--border); }

/* Nine columns have to squeeze into these widths. Below them, each row becomes a card. */
@media (48rem < width < 72rem) {
  .progress :global(:is(th, td)) { padding-inline: 0.375rem; font-size: 0.85rem; }
  .progress :global(.numeric + :not(.numeric)) { padding-inline-start: 1rem; }
  .progress :global(th button) { white-space: normal; text-align: inherit; }
}
