.time { font-family: ui-monospace, monospace; }
.call { white-space: normal; }
.topic { color: var(--muted-foreground); }
.cues :global(:is(td, th)) { height: auto; padding-block: 0.3rem; }

@media screen {
  .cues { --background: var(--panel); max-height: 21rem; }
  .cues :global(tr:has(.past)) { opacity: 0.55; }
  .listen-cue { color: var(--listen); font-weight: 600; }
  .transmit-cue { color: var(--transmit); font-weight: 600; }
  .horizon-cue { color: var(--blocked); }
}

@media print {
  button { display: none; }
  .listen-cue, .transmit-cue { color: inherit; font-weight: 700; }
}
