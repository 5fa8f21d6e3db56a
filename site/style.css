@import "stet/look";

@palette { color: #fed100; gray: neutral }

:root {
  --radius: 10px;
  --court: #2f6fc0;
  --goal-circle: #5a9be0;
  --surround: #b5593c;
  --suggested: #5fe3f2;
}

.gold { --kit: #fed100; }
.green { --kit: #0fae57; }
