@import "stet/look";

@palette { color: #fed100; gray: neutral }

:root {
  --radius: 10px;
  --court: #2f6fc0;
  --goal-circle: #5a9be0;
  --surround: #b5593c;
  --suggested: #5fe3f2;
}

.gold { --kit: #fed100; }
.green { --kit: #0fae57; }

.lesson-good { --lesson: #6fe89a; }
.lesson-position { --lesson: #ff8577; }
.lesson-reaction { --lesson: #ffc94d; }
.lesson-guess { --lesson: #d3a6ff; }
.verdict { color: var(--lesson); font-weight: 600; }
