rect { fill: var(--card); stroke: color-mix(in srgb, var(--foreground) 22%, transparent) }
circle { fill: var(--tone) }
text { fill: var(--foreground); font-size: 13px }
.name { font-size: 14px; font-weight: 600 }
.small { fill: var(--muted-foreground); font-size: 11.5px; font-weight: 400 }
.waiting { fill: var(--warning); font-weight: 600 }
.sender { cursor: pointer }
.sender:hover rect { stroke: var(--tone) }
.provider rect { fill: var(--muted) }
.unused rect { fill: none; stroke-dasharray: 4 4 }
.unused .name { fill: var(--muted-foreground) }
.narrow text { font-size: 12px }
.narrow .name { font-size: 13px }
.narrow .small { font-size: 11px }
.narrow .sender rect { stroke: var(--tone) }

path { fill: none; stroke: var(--tone); transition: d 0.5s, stroke-width 0.5s, stroke 0.5s }
.pipe { opacity: 0.28 }
.route-backing_off .pipe { opacity: 0.5 }
.route-spent .pipe { opacity: 0.8; stroke-dasharray: 5 5 }
.route-spent .letters, .receipts .letters { display: none }
.receipts .pipe { opacity: 1; stroke-width: 1.5 }
.legend .receipts::before { width: 1.4em; height: 1.5px; border-radius: 0; background: currentColor; vertical-align: middle }

.letters {
  stroke-width: 3;
  stroke-dasharray: 4 20;
  animation: travel 0.7s linear infinite paused;
}

.narrow .letters { stroke-width: 2 }
.route-backing_off .letters { animation-duration: 2.4s }

@media (prefers-reduced-motion: no-preference) {
  .running .letters { animation-play-state: running }
}

@keyframes travel {
  to { stroke-dashoffset: -24 }
}
