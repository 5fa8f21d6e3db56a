.eye-view {
  display: block;
  width: 100%;
  height: 100%;
  background: linear-gradient(#5db2ec, #cfe9f2 22%, #ffe6b3 38%);
  user-select: none;
}

.ring { fill: none; stroke: #fff; stroke-width: 3; stroke-dasharray: 7 5; filter: drop-shadow(0 0 1.5px #000); }
