@import "stet/look";

@palette { color: #fed100; gray: neutral }

:root {
  --radius: 10px;
  --court: #2f6fc0;
  --goal-circle: #5a9be0;
  --surround: #b5593c;
  --seen: #8df08a;
  --unseen: #ff8577;
  --suggested: #5fe3f2;
  --guide: #ff5fd2;
}

.gold { --kit: #fed100; }
.green { --kit: #0fae57; }

.lesson-good { --lesson: var(--seen); }
.lesson-position { --lesson: var(--unseen); }
.lesson-reaction { --lesson: #ffc94d; }
.lesson-guess { --lesson: #d3a6ff; }
.verdict { color: var(--lesson); font-weight: 600; }

/* Each column is as wide as its words, so that none is cut short and a table is no wider than the page. */
.data-table table { table-layout: auto; min-width: 0; }

/* The map's zoom buttons would otherwise cover the corner that the umpire runs round. */
:has(> button[aria-label="Zoom in"]) { inset: 0.5rem auto auto 0.5rem; }
