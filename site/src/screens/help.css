.stack { --gap: 0.5rem; }
h2 { outline: none; }
h3, button { margin-top: 0.5rem; }
ul { margin: 0; }
