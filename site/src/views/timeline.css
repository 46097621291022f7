.timeline {
  --hatching: repeating-linear-gradient(135deg, #ff8a9333 0 2px, transparent 2px 8px);
  padding-block: 0.6rem 0.4rem;
}

.timeline > header { flex-wrap: wrap; }
.play { min-width: 5.75rem; }
.clock { margin: 0; color: var(--muted-foreground); font-size: 0.8rem; }
.clock b { color: var(--foreground); font: 600 1.2rem ui-monospace, monospace; }

.strip { position: relative; height: 4.75rem; border-radius: 0.4rem; background: var(--hatching); }
.strip:has(:focus-visible) { outline: 2px solid var(--primary); outline-offset: 2px; }
.strip > svg { position: absolute; inset: 0; width: 100%; height: 100%; }
.clear { fill: #0b1124; }
.signal { fill: #2b4387; }

.bar {
  position: absolute;
  bottom: 0.3rem;
  display: flex;
  align-items: center;
  height: 2.3rem;
  overflow: hidden;
  border-radius: 0.3rem;
  background: var(--kind);
  color: #0a1020;
  font-size: 0.72rem;
  font-weight: 600;
  line-height: 1.15;
}

.bar span {
  display: -webkit-box;
  overflow: hidden;
  margin-inline: 0.3rem;
  -webkit-box-orient: vertical;
  -webkit-line-clamp: 2;
}

.bar[data-standing="running"] { box-shadow: 0 0 0 2px #fff; }
.bar[data-standing="done"] { opacity: 0.55; }

.bar[data-standing="unfinished"] {
  outline: 1px dashed;
  outline-offset: -1px;
  background: #0b1124;
  color: var(--kind);
}

.playhead {
  position: absolute;
  inset-block: -0.2rem;
  width: 2px;
  translate: -50%;
  background: #fff;
}

.playhead::before {
  content: "";
  position: absolute;
  top: -2px;
  left: -4px;
  width: 10px;
  height: 10px;
  border-radius: 50%;
  background: #fff;
}

/* The slider is invisible, and covers the strip.
   Its thumb is thin so that it lines up with the playhead. */
input {
  position: absolute;
  inset: 0;
  width: 100%;
  height: 100%;
  margin: 0;
  padding: 0;
  opacity: 0;
  appearance: none;
  cursor: ew-resize;
}

input::-webkit-slider-thumb { width: 2px; appearance: none; }
input::-moz-range-thumb { width: 2px; }

footer {
  display: flex;
  justify-content: space-between;
  margin-top: 0.3rem;
  color: var(--muted-foreground);
  font-size: 0.75rem;
}

.legend i { margin-inline: 0.5rem; font-style: normal; }

.legend i::before {
  content: "";
  display: inline-block;
  width: 0.9rem;
  height: 0.6rem;
  margin-inline-end: 0.3rem;
  background: var(--kind);
}

.legend .strength { --kind: #2b4387; }

.legend .blocked {
  --kind: repeating-linear-gradient(135deg, #ff8a93aa 0 1px, transparent 1px 4px);
}

@media (width < 40rem) {
  .timeline { padding-inline: 0.65rem; }
  .bar span { display: none; }
  .bar { height: 1.4rem; }
}
.status { margin: 0; }
