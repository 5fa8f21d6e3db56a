.eye-view {
  display: block;
  width: 100%;
  height: 100%;
  background: linear-gradient(#5db2ec, #cfe9f2 22%, #ffe6b3 38%);
  user-select: none;
}
