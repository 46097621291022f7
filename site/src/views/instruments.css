.instrument {
  display: grid;
  grid-template-rows: auto 1fr auto;
  gap: 0.15rem;
  padding-block: 0.6rem;
  transition: background 0.3s, border-color 0.3s;
}

.called {
  border-color: var(--done);
  background: color-mix(in oklab, var(--done) 16%, var(--panel));
}

h2 {
  display: flex;
  align-items: center;
  gap: 0.4rem;
  margin: 0;
  color: var(--muted-foreground);
  font-size: 0.75rem;
  letter-spacing: 0.08em;
  text-transform: uppercase;
}

.called h2, .clicks { color: var(--done); }

.face { display: flex; align-items: center; justify-content: space-between; }
dl { display: block; align-self: center; margin: 0; }
dt { color: var(--muted-foreground); font-size: 0.75rem; font-weight: normal; line-height: 1.3; }

dd {
  margin: 0;
  font: 600 clamp(1.05rem, 4.8vw, 1.75rem) / 1.15 ui-monospace, monospace;
  white-space: nowrap;
}

dd small { color: var(--muted-foreground); font: 0.8rem var(--font-sans); }
.next { margin: 0; color: var(--muted-foreground); font-size: 0.8rem; }

.rose { width: min(8.25rem, 50%); margin-block: -1.25rem; }
.rose circle { fill: none; stroke: #33426e; stroke-width: 1.5; }
.rose .rim { fill: #0a1128; }

.rose text {
  fill: var(--muted-foreground);
  font-size: 19px;
  text-anchor: middle;
  dominant-baseline: central;
}

.rose line { stroke: var(--done); stroke-width: 3; stroke-linecap: round; }
.rose .beam { fill: #7fdc9c44; stroke: var(--done); }
.rose .dot { fill: #fff; stroke: none; }

@media (width < 40rem) {
  .instrument { padding-inline: 0.65rem; }
  h2 { letter-spacing: normal; white-space: nowrap; }
  dd { white-space: normal; }
  .rose { width: 42%; }
}
