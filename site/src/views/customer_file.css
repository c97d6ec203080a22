.file { width: min(70rem, 100vw - 1rem); max-width: none }
.stack > * { min-width: 0 }
h2 { font-size: 1.35rem }
.placement { display: flex; flex-wrap: wrap; align-items: end; gap: 0.5rem 1rem }
.placement .hint { flex-basis: 100% }
.heading { display: grid; grid-template-columns: 1fr auto; gap: 0.2rem }
.close { grid-area: 1 / 2 / 3 }
