.notice {
  display: flex;
  flex-wrap: wrap;
  gap: 0.2rem 2rem;
  margin: 0;
  padding: 0.45rem 1rem;
  border: 1px solid;
  border-radius: var(--radius);
  background: #2b2610;
  color: #ffe58a;
  font-size: 0.9rem;
  line-height: 1.3;
}

li { display: flex; align-items: center; gap: 0.5rem; margin: 0; }
li > :global(svg) { flex: none; }

@media (width < 40rem) {
  .notice { padding: 0.35rem 0.65rem; font-size: 0.8rem; }
}

@media (width < 22rem) {
  .notice { padding-inline: 0.45rem; font-size: 0.75rem; line-height: 1.2; }
}

@media print {
  .notice { margin-bottom: 0.6rem; background: none; color: inherit; font-weight: 700; }
}
