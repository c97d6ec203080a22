.cell { display: grid; grid-template-columns: 8rem 7rem; align-items: center; gap: 0.75rem }
.route-idle { color: var(--muted-foreground) }
p { margin: 0; min-height: 1lh; font-variant-numeric: tabular-nums; line-height: 1.25 }
svg { width: 100%; border-radius: 4px; background: var(--muted) }
polyline { fill: none; stroke: var(--tone); stroke-width: 1.2; stroke-linejoin: round }
rect { fill: var(--tone) }

@media (width < 30rem) {
  .cell { grid-template-columns: 5rem 6.5rem }
}
