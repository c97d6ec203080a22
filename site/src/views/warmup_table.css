.usage { display: grid; gap: 0.3rem; width: 12rem; padding-block: 0.25rem }
p { margin: 0; font-variant-numeric: tabular-nums }
progress { width: 100% }
