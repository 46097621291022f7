.time { font-family: ui-monospace, monospace; }
.call { white-space: normal; }
.topic { color: var(--muted-foreground); }
.cues :global(:is(td, th)) { height: auto; padding-block: 0.3rem; }

@media screen {
  .on-paper { display: none; }
  .cues { max-height: 21rem; border-radius: 0.5rem; }
  .cues :global(:is(td, th):first-child) { padding-inline-start: 0.6rem; }
  .cues :global(tr:has(.past)) { opacity: 0.55; }
  .listen-cue { color: var(--listen); font-weight: 600; }
  .transmit-cue { color: var(--transmit); font-weight: 600; }
  .horizon-cue { color: var(--blocked); }
}

@media print {
  button { display: none; }
  .listen-cue, .transmit-cue { color: inherit; font-weight: 700; }
}
