.opinions { grid-column: 1 / -1 }
.legend { margin-inline-start: auto }
.charts { display: grid; grid-template-columns: repeat(auto-fill, minmax(min(22rem, 100%), 1fr)); gap: 0.75rem 1.5rem }
figure { margin: 0 }
figcaption { color: var(--foreground); font-weight: 600 }
line { stroke: var(--border) }
text { fill: var(--muted-foreground); font-size: 15px }
polyline { fill: none; stroke: var(--tone); stroke-width: 2; stroke-linejoin: round }
.provider-heronmail { --tone: var(--chart-1) }
.provider-quillbox { --tone: var(--chart-2) }
.provider-yonder { --tone: var(--chart-3) }
.provider-tinpost { --tone: light-dark(#a23fb8, #d98ce8) }
