@import "stet/look";

/* The page is always dark, since it's mostly used outdoors at dusk or in a dim shack. */
@palette { color: #5b8cff; gray: cool }

:root {
  --radius: 0.75rem;
  --line: #232d47;
  --panel: #10172b;
  --trees: #06140f;
  --listen: #5fd4ea;
  --transmit: #ffb14e;
  --blocked: #ff8a93;
  --done: #7fdc9c;
  font-variant-numeric: tabular-nums;
}

/* The look's surfaces are gray, and these tint them to match the night sky.
   The light colors are for paper. */
:root {
  --background: light-dark(#fff, #080c19);
  --card: light-dark(#fff, #151e37);
  --popover: light-dark(#fff, #10172b);
  --muted: light-dark(#f6f7fa, #1a2441);
  --secondary: light-dark(#eef0f6, #1d2746);
  --accent: light-dark(#e4e8f1, #222d4d);
  --border: light-dark(#dde1ea, #27324f);
  --muted-foreground: light-dark(#545c70, #9faac7);
}

html, body { background: var(--background); color-scheme: dark; }

.console {
  max-width: 90rem;
  margin-inline: auto;
  padding: 0.75rem clamp(0.6rem, 2vw, 1.5rem) 2rem;
  background: none;
}

.console > main { display: grid; grid-template-columns: minmax(0, 1fr); gap: 0.75rem; }

/* Whatever stands for a job takes its color from the job's kind. */
.listen { --kind: var(--listen); }
.transmit { --kind: var(--transmit); }

.panel {
  padding: 0.75rem 1rem;
  border: 1px solid var(--line);
  border-radius: var(--radius);
  background: var(--panel);
}

.panel > header {
  display: flex;
  align-items: center;
  justify-content: space-between;
  gap: 0.5rem;
  margin-bottom: 0.6rem;
}

.panel > header button { flex: none; }
.panel hgroup h2 { margin: 0; font-size: 1.05rem; }
.panel hgroup p { margin: 0; font-size: 0.85rem; }

.desk {
  display: grid;
  grid-template-columns: repeat(auto-fit, minmax(min(28rem, 100%), 1fr));
  align-items: start;
  gap: 0.75rem;
}

.prompter {
  display: grid;
  grid-template-columns: minmax(0, 1.9fr) minmax(0, 1fr) minmax(0, 1fr);
  gap: 0.75rem;
}

@media (width < 68rem) {
  .prompter { grid-template-columns: repeat(2, minmax(0, 1fr)); }
  .prompter > :first-child { grid-column: 1 / -1; }
}

/* Only the cue sheet is printed. */
@media print {
  html, body, .console { background: none; color-scheme: light; }
  .console > main > :not(.desk), .desk > :not(.cue-sheet) { display: none; }
  .desk { display: block; }
  .panel { padding: 0; border: none; background: none; }
}
