.top-bar {
  position: sticky;
  top: 0;
  z-index: 5;
  display: flex;
  flex-wrap: wrap;
  align-items: center;
  gap: 0.5rem 1.5rem;
  padding: 0.9rem var(--gutter) 0.6rem;
  border-bottom: 1px solid var(--border);
  /* The stripe is the edge of an airmail envelope. */
  background:
    repeating-linear-gradient(-45deg, #d2413a 0 14px, var(--card) 0 24px, #27509b 0 38px, var(--card) 0 48px)
      top / 100% 5px no-repeat,
    var(--card);
}

h1 { display: flex; align-items: center; gap: 0.5rem; margin: 0 auto 0 0; font-size: 1.2rem }
.time { display: grid; grid-template-columns: auto 11rem; align-items: center; gap: 0.1rem 0.9rem }
.time strong { grid-row: span 2; font: 600 1.35rem var(--font-numbers); white-space: nowrap }
.time progress { width: 100%; height: 5px; margin-top: 0.3rem }
.time small { color: var(--muted-foreground); font-size: 0.75rem }
.controls { display: flex; align-items: center; gap: 0.5rem }
.run { min-width: 5.5rem }
.extras { display: flex; align-items: center }

@media (width < 68rem) {
  .top-bar { display: grid; grid-template-columns: auto 1fr auto; gap: 0.25rem }
  h1 { grid-area: 1 / 1 / 2 / 3 }
  .extras { grid-area: 1 / 3 }
  .controls { grid-area: 2 / 2 / 3 / 4; justify-self: end }
}

@media (width < 44rem) {
  h1 { font-size: 0.9rem }
  .time { display: block }
  .time strong { font-size: 0.95rem }
  .time progress, .time small { display: none }
  .controls { gap: 0.3rem }
  button { padding-inline: 0.5rem }
  .run { min-width: 4.5rem }
}
