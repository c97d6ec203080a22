select { width: auto }
line { stroke: var(--border) }
.axis { stroke: var(--muted-foreground) }
text { fill: var(--muted-foreground); font-size: 11.5px }
.caption { fill: var(--foreground); stroke: var(--card); stroke-width: 4; paint-order: stroke }
rect { fill: var(--tone) }
.sent rect { opacity: 0.7 }
.thread { fill: none; stroke: var(--tone); stroke-width: 1.3; opacity: 0.55 }

/* Where the picture has to scroll, this starts it at the newest hours. */
.wide-picture { direction: rtl }
.trail { direction: ltr }
