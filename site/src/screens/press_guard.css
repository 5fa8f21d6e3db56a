.cover { position: fixed; z-index: 10; touch-action: none; user-select: none; }
.fingertip { width: 4rem; height: 4rem; border-radius: 50%; translate: -50% -50%; }
.window { inset: 0; }
