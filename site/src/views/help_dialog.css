.help { width: min(36rem, 100vw - 1rem); }
ol { display: grid; gap: 0.5rem; margin: 0; padding-inline-start: 1.25rem; }
