select { width: auto }
line { stroke: var(--border) }
.axis { stroke: var(--muted-foreground) }
text { fill: var(--muted-foreground); font-size: 11.5px }
.caption { margin: 0; padding-inline-start: 4%; font-size: 0.82rem }
rect { fill: var(--tone) }
.sent rect { opacity: 0.7 }
.thread { fill: none; stroke: var(--tone); stroke-width: 1.3; opacity: 0.55 }
