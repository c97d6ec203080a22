.suspects { grid-row: span 2 }
ol { flex: 1; display: grid; margin: 0 -0.5rem; padding: 0; list-style: none }

li {
  display: grid;
  grid-template-columns: 1.1rem minmax(0, 1fr) auto;
  align-content: center;
  align-items: center;
  gap: 0.25rem 0.6rem;
  margin: 0;
  padding: 0.5rem;
  border-top: 1px solid var(--border);
}

li.spoiling { background: color-mix(in srgb, var(--destructive-soft) 55%, transparent) }
.place { grid-row: span 2; align-self: start; color: var(--muted-foreground); font: 1.1rem var(--font-heading) }
.who { display: flex; flex-wrap: wrap; align-items: center; gap: 0 0.5rem }
.rate { font-size: 1.05rem; font-variant-numeric: tabular-nums; text-align: end }
.bar { position: relative; height: 6px; margin-bottom: 0.35rem; border-radius: 3px; background: var(--accent) }
.fill { height: 100%; border-radius: 3px; background: var(--tone); transition: width 0.3s }
.limit { position: absolute; top: -3px; width: 2px; height: 12px; background: var(--foreground) }
.who button { gap: 0; color: inherit; font-weight: 600; text-decoration: underline var(--input) }
