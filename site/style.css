@import "stet/look";

@palette { color: #27509b; gray: warm }

:root {
  --font-size: 14px;
  --font-heading: Charter, "Iowan Old Style", Georgia, "DejaVu Serif", serif;
  --font-numbers: ui-monospace, "SF Mono", Menlo, Consolas, "DejaVu Sans Mono", monospace;
  --gutter: max(clamp(0.75rem, 2vw, 1.5rem), (100vw - 92rem) / 2);
  scroll-padding-top: 6rem;
}

body { background: light-dark(#f6f3ec, #131211) }

.desk { display: grid; grid-template-columns: minmax(0, 1fr); gap: 1rem; padding: 1rem var(--gutter) 3rem }
