.figures { display: grid; grid-template-columns: repeat(7, 1fr); gap: 0.75rem 0; margin: 0 }
.figures div { padding-inline: 1rem 0.25rem; border-inline-start: 2px solid var(--border) }
dt, .note { margin: 0; color: var(--muted-foreground); font-size: 0.8rem }
dt { font-weight: 600 }
.count { margin: 0; font-size: 1.5rem; font-weight: 600; font-variant-numeric: tabular-nums; line-height: 1.25 }

@media (width < 60rem) {
  .figures { grid-template-columns: repeat(4, 1fr) }
  .figures div { padding-inline-start: 0.5rem }
}

@media (width < 36rem) {
  .figures { grid-template-columns: repeat(3, 1fr) }
}
