@import "stet/look";

/* The page is always dark, since it's mostly used outdoors at dusk or in a dim shack. */
@palette { color: #5b8cff; gray: cool }

:root {
  --radius: 0.75rem;
  --line: #232d47;
  --panel: #10172b;
  --trees: #06140f;
  --listen: #5fd4ea;
  --transmit: #ffb14e;
  --blocked: #ff8a93;
  --done: #7fdc9c;
  font-variant-numeric: tabular-nums;
}

html, body { background: #080c19; color-scheme: dark; }

.console { max-width: 90rem; margin-inline: auto; padding: 0.75rem clamp(0.6rem, 2vw, 1.5rem) 2rem; background: none; }
.console > main { display: grid; grid-template-columns: minmax(0, 1fr); gap: 0.75rem; }

.top { display: flex; flex-wrap: wrap; align-items: center; gap: 0.5rem; margin-bottom: 0.75rem; }
.top h1 { display: flex; align-items: center; gap: 0.5rem; margin: 0 auto 0 0; font-size: 1.2rem; }

/* Whatever stands for a job takes its color from the job's kind. */
.listen { --kind: var(--listen); }
.transmit { --kind: var(--transmit); }

.panel { padding: 0.75rem 1rem; border: 1px solid var(--line); border-radius: var(--radius); background: var(--panel); }
.panel > header { display: flex; align-items: center; justify-content: space-between; gap: 0.5rem; margin-bottom: 0.6rem; }
.panel > header button { flex: none; }
.panel hgroup h2 { margin: 0; font-size: 1.05rem; }
.panel hgroup p { margin: 0; font-size: 0.85rem; }

.desk { display: grid; grid-template-columns: repeat(auto-fit, minmax(min(28rem, 100%), 1fr)); align-items: start; gap: 0.75rem; }
