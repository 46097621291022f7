.prompt {
  position: relative;
  display: grid;
  grid-template-columns: minmax(0, 1fr);
  grid-template-rows: auto 1fr auto;
  min-height: 10.5rem;
  overflow: hidden;
}

.prompt p { margin: 0; }
.prompt > header { margin: 0; }

.waiting { --kind: #a9b8e6; }

.blocked {
  --kind: var(--blocked);
  background: repeating-linear-gradient(135deg, #ff8a9312 0 10px, transparent 10px 20px), var(--panel);
}

.working {
  border-color: var(--kind);
  background: linear-gradient(100deg, color-mix(in srgb, var(--kind) 24%, black), var(--panel) 90%);
}

.order {
  padding: 0.1rem 0.65rem;
  border-radius: 0.35rem;
  color: var(--kind);
  box-shadow: inset 0 0 0 1px;
  font-weight: 700;
  letter-spacing: 0.08em;
  text-transform: uppercase;
  white-space: nowrap;
}

.working .order, .blocked .order { background: var(--kind); color: #0a1020; box-shadow: none; }

.prompt .pretend {
  margin-inline-end: auto;
  color: var(--muted-foreground);
  font-size: 0.8rem;
  font-style: italic;
}

.aside { color: var(--muted-foreground); white-space: nowrap; }
.aside.closing { color: var(--blocked); font-weight: 700; }

.headline { display: flex; align-items: center; justify-content: space-between; gap: 0.5rem; }
.headline :global(button) { flex: none; min-height: 2.6rem; }

/* A footer that wraps mustn't lift Carry over to where Start now was. */
.working .headline { min-height: 4rem; }

h2 {
  margin: 0.3rem 0;
  font-size: clamp(1.5rem, 2.7vw, 2.4rem);
  line-height: 1.1;
  overflow-wrap: anywhere;
}

footer { display: flex; flex-wrap: wrap; align-items: center; gap: 0.5rem; min-height: 2.75rem; }
footer button { flex: none; min-height: 2.6rem; }
.detail { flex: 1 1 12rem; color: #c3cce6; overflow-wrap: anywhere; }

.working .detail {
  flex-basis: 0;
  color: var(--kind);
  font-size: 1.25rem;
  font-weight: 600;
  white-space: nowrap;
}

.done { padding-inline: 1.2rem; background: var(--kind); color: #0a1020; font-weight: 700; }

.progress { position: absolute; bottom: 0; left: 0; height: 4px; background: var(--kind); }

footer .amend {
  display: block;
  max-width: 100%;
  overflow: hidden;
  text-overflow: ellipsis;
  white-space: nowrap;
}

@media (width < 40rem) {
  .prompt { padding-inline: 0.75rem; }
  .order { padding-inline: 0.45rem; font-size: 0.8rem; letter-spacing: 0.03em; }
  .aside { font-size: 0.85rem; white-space: normal; }
}
