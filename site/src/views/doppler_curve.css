.doppler { flex: 0 1 6.5rem; min-width: 0; margin-block: -1rem; }
path { fill: none; stroke-width: 1.5; stroke-linejoin: round; }
.curve { stroke: #4a5c94; }
.steps { stroke: var(--done); }
circle { fill: #fff; }
