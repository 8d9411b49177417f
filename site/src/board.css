.board {
  position: relative;
  border-radius: 50%;
  box-shadow: 0 1.5rem 4rem #000000b0;
  cursor: pointer;
  touch-action: none;
  -webkit-tap-highlight-color: transparent;
  user-select: none;
  -webkit-user-select: none;
}

.room { position: absolute; inset: 0; width: 100%; pointer-events: none; will-change: transform }
