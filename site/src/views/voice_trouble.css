/* It goes under the prompt's row, so that the card's buttons don't move as it comes and goes. */
.voice-trouble {
  grid-column: 1 / -1;
  display: flex;
  align-items: center;
  gap: 0.5rem;
  margin: -0.35rem 0 0;
  padding: 0.35rem 0.75rem;
  border-radius: var(--radius);
  background: #ffe58a;
  color: #0a1020;
  font-weight: 700;
  line-height: 1.2;
}

.voice-trouble > :global(svg) { flex: none; }

@media (width >= 68rem) {
  .voice-trouble { order: 1; }
}

@media (width < 40rem) {
  .voice-trouble { font-size: 0.85rem; }
}
