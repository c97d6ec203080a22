@import "stet/look";

@palette { color: #27509b; gray: warm }

:root {
  --font-size: 14px;
  --font-heading: Charter, "Iowan Old Style", Georgia, "DejaVu Serif", serif;
  --font-numbers: ui-monospace, "SF Mono", Menlo, Consolas, "DejaVu Sans Mono", monospace;
  --gutter: max(clamp(0.75rem, 2vw, 1.5rem), (100vw - 92rem) / 2);
  scroll-padding-top: 6rem;
}

body { background: light-dark(#f6f3ec, #131211) }

.desk { display: grid; grid-template-columns: minmax(0, 1fr); gap: 1rem; padding: 1rem var(--gutter) 3rem }
.board { display: grid; grid-template-columns: minmax(0, 1fr) 27rem; gap: 1rem }
.board > .panel { display: flex; flex-direction: column }

.panel {
  --background: var(--card);
  min-width: 0;
  padding: 0.9rem 1.1rem 1rem;
  border: 1px solid var(--border);
  border-radius: 12px;
  background: var(--card);
}

.panel > header {
  display: flex;
  flex-wrap: wrap;
  align-items: center;
  justify-content: space-between;
  gap: 0.25rem 1rem;
  margin-bottom: 0.6rem;
}

h2 { margin: 0; font: 700 1.1rem var(--font-heading) }
h3 { margin: 0 0 0.4rem; font-size: 0.95rem }
.hint { margin: 0; color: var(--muted-foreground); font-size: 0.82rem }
.hint.lead { margin-block: 0.75rem }

.picture { margin-block: auto }
.picture > svg { display: block; width: 100% }
.picture > svg.narrow { width: calc(100% + 1.2rem); max-width: none; margin-inline: -0.6rem }

.legend { display: flex; flex-wrap: wrap; gap: 0 1rem; margin: 0; padding: 0; list-style: none }
.legend li { margin: 0; color: var(--muted-foreground); font-size: 0.8rem }

.legend li::before, .dotted::before {
  content: "";
  display: inline-block;
  width: 0.65em;
  height: 0.65em;
  margin-inline-end: 0.45em;
  border-radius: 50%;
  background: var(--tone);
}

/* Each of these sets the color of whatever dot, line or bar is inside it. */
.route-idle, .route-spent { --tone: var(--muted-foreground) }
.route-steady, .route-speeding_up { --tone: light-dark(#3f73c9, #7aa5ee) }
.route-backing_off { --tone: light-dark(#d97a00, #f5ad42) }
.sender-pennywhistle { --tone: light-dark(#7b52d1, #ad8ff5) }
.sender-larkspur { --tone: light-dark(#d1357f, #f578b3) }
.sender-okapi { --tone: light-dark(#0b8f8a, #3fd0c9) }
.sender-fernway { --tone: light-dark(#5a9216, #9bd354) }
.sender-marlow { --tone: light-dark(#1b86d1, #66bcf7) }
.sender-brightloom { --tone: light-dark(#c9501f, #f5854f) }
.sender-saffron { --tone: light-dark(#b08a00, #ecca45) }
.sender-juniper { --tone: light-dark(#6b6f85, #a9aec7) }

@media (width < 76rem) {
  .board { grid-template-columns: minmax(0, 1fr) }
}
