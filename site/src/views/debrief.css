.debrief { display: grid; grid-template-columns: minmax(41rem, 1fr) minmax(0, 1fr); gap: 1rem 2.5rem; padding: 1.4rem }
header { grid-column: 1 / -1 }
h2 { font-size: 1.7rem; outline: none }
.verdict { margin: 0.25rem 0 0; color: var(--muted-foreground); font-size: 1.1rem }
.hint { margin-top: 0.5rem }
.diary { max-height: 14rem; margin: 0; padding: 0; overflow-y: auto; list-style: none }
li { margin: 0.15rem 0 }
.launch { color: var(--destructive) }
time { margin-inline-end: 0.5rem; color: var(--muted-foreground); font: 0.8rem var(--font-numbers) }

@media (width < 76rem) {
  .debrief { grid-template-columns: minmax(0, 1fr) }
}
