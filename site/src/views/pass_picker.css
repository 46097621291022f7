.passes { display: flex; gap: 0.5rem; overflow-x: auto; scrollbar-width: thin; }

.pass {
  display: grid;
  flex: none;
  width: auto;
  padding: 0.35rem 0.8rem;
  border: 1px solid var(--line);
  border-radius: var(--radius);
  text-align: start;
  outline-offset: -2px;
}

.pass small { color: var(--muted-foreground); }
.pass[aria-pressed="true"] { border-color: var(--primary); background: #16224a; }
.name { display: flex; align-items: center; justify-content: space-between; gap: 0.75rem; }

.welcome {
  align-self: center;
  max-width: 26rem;
  margin: 0 0 0 auto;
  padding-inline-start: 0.5rem;
  color: var(--muted-foreground);
  font-size: 0.85rem;
  text-align: end;
}

@media (width < 68rem) {
  .welcome { display: none; }
}
