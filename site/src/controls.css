.fire {
  height: 4.25rem;
  border: 2px solid var(--gold);
  color: white;
  background: radial-gradient(ellipse at 50% 0, #e62a4d, #a00c2e 60%, #5c0519);
  box-shadow: inset 0 0 0 3px #2a030c, 0 0.4rem 1.6rem #ff204830;
  font-size: 1.35rem;
  touch-action: none;
  transition: box-shadow 0.15s;
}

.fire:hover { box-shadow: inset 0 0 0 3px #2a030c, 0 0.4rem 2rem #ff204860 }

.fire[aria-pressed="true"] {
  background: radial-gradient(ellipse, #ff4f6c, #c4113a);
  box-shadow: inset 0 0 0 3px #2a030c, 0 0 3rem #ff2048b0;
}

.fire[aria-disabled="true"] { border-color: var(--rule); color: var(--faded); background: #1e1220; box-shadow: none; opacity: 1 }

.tip { margin: 0; color: var(--faded); font-size: 0.95rem; line-height: 1.35; text-align: center }
