.table-dialog { width: min(46rem, 100vw - 1rem); max-width: none; }

textarea {
  height: 13rem;
  field-sizing: fixed;
  font: 0.85rem/1.5 ui-monospace, monospace;
  white-space: pre;
}

.found {
  max-height: 8rem;
  margin: 0;
  padding-inline-start: 1.25rem;
  overflow-y: auto;
  font-size: 0.9rem;
}

.found b { color: var(--done); }
.example { margin-inline-end: auto; }
