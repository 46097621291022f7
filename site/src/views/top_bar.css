.top { display: flex; flex-wrap: wrap; align-items: center; gap: 0.5rem; margin-bottom: 0.75rem; }
h1 { display: flex; align-items: center; gap: 0.5rem; margin: 0 auto 0 0; font-size: 1.2rem; }
.badge { letter-spacing: normal; }
.live[aria-pressed="true"], .voice[aria-pressed="true"] { background: var(--done); color: #0a1020; }

/* On a phone, the name and Help share the first row, and the other buttons fill the second. */
@media (width < 40rem) {
  .top { gap: 0.35rem; }
  h1 { order: -2; width: calc(100% - 3.5rem); }
  .help { order: -1; }
  .segmented { margin-inline-start: auto; }
}

@media print {
  .top { display: none; }
}
