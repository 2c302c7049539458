svg { display: block; width: 100%; }
line { stroke: var(--hairline); stroke-width: 0.6; }
text { fill: var(--muted-foreground); font-size: 10px; text-anchor: end; }
polyline { fill: none; stroke-width: 2; stroke-linejoin: round; stroke-linecap: round; }
.laps { stroke: var(--spark); }
.turns { stroke: var(--brass); }
