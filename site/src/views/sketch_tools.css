.canvas {
  position: absolute;
  inset: 0;
  cursor: crosshair;
  touch-action: none;
  user-select: none;
  box-shadow: inset 0 0 0 2px var(--primary);
}

.hint {
  position: absolute;
  top: 0.5rem;
  left: 50%;
  translate: -50%;
  margin: 0;
  padding: 0.15rem 0.7rem;
  border-radius: 1rem;
  background: #0b1330cc;
  font-size: 0.85rem;
  white-space: nowrap;
  pointer-events: none;
}

.tools, form { display: flex; flex-flow: row wrap; align-items: center; gap: 0.5rem; }
.tools { justify-content: space-between; padding: 0.5rem 0.75rem; background: var(--panel); }
form { width: auto; max-width: none; }
label { display: flex; align-items: center; gap: 0.4rem; font-weight: normal; white-space: nowrap; }
input { width: 3.75rem; }
input:invalid { border-color: var(--blocked); }
