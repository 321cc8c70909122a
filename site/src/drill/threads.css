svg { display: block; width: 100%; height: 84px; overflow: visible }
path { fill: none; stroke: var(--tone); stroke-width: 2; vector-effect: non-scaling-stroke }
path:is([data-tone="early"], [data-tone="late"]) { stroke-width: 3.5 }

.bars { position: relative }
.bars i { position: absolute; top: -5px; box-sizing: content-box; height: 10px; margin-left: -5px; padding-inline: 5px; border-radius: 5px; background: var(--tone); opacity: 0.85 }

@media (prefers-reduced-motion: no-preference) {
  svg { animation: unroll 0.6s ease-out }
  @keyframes unroll { from { clip-path: inset(0 0 100%) } to { clip-path: inset(0) } }
}

@media (width < 960px) {
  .threads { display: none }
}
