.job { display: flex; flex: 1; align-items: center; gap: 0.25rem; min-width: 0; }

.about {
  display: grid;
  flex: 1;
  min-width: 0;
  margin-inline-start: 0.5rem;
  overflow-wrap: anywhere;
}

.about b { font-weight: 600; }
.about small { display: flex; flex-wrap: wrap; gap: 0 0.75rem; color: var(--muted-foreground); }
.kind { display: inline-flex; align-items: center; gap: 0.3rem; color: var(--kind); }
.rule { display: inline-flex; gap: 0.3rem; color: var(--foreground); }
.rule :global(svg) { flex: none; height: 1lh; }
.fate.later { color: #c7b4ff; }
.finished b { color: var(--muted-foreground); text-decoration: line-through; }

/* It has a line of its own, so that it takes no width from the job's words on a phone. */
.start { margin-block: 0.35rem 0.2rem; }
