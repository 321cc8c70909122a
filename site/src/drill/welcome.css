.hero { display: grid; justify-items: center; gap: 1rem; padding-block: 1.25rem 0.5rem; text-align: center }
.hero > * { margin: 0 }
.hero h1 { font-size: clamp(1.9rem, 4.4vw, 3rem); line-height: 1.1 }
.hero p { max-width: 43rem; font-size: 1.08rem; color: var(--muted-foreground) }
.hero .row { justify-content: center }

.sampler { padding-block: 2.25rem 1.75rem }
.sample { flex: 0 1 146px; min-width: 0 }
.lifted { translate: 0 -14px; rotate: -4deg; scale: 1.05; z-index: 1 }

.steps { display: grid; grid-template-columns: repeat(auto-fit, minmax(16rem, 1fr)); gap: 1rem 2.5rem; padding: 0; list-style: none }
.steps li { margin: 0; color: var(--muted-foreground) }
.steps h2 { display: flex; align-items: center; gap: 0.5rem; margin-bottom: 0.25rem; font-size: 1.2rem; color: var(--foreground) }
.steps h2 :global(svg) { color: var(--brass) }

@media (width < 960px) {
  .sampler { padding: 1rem }
  .sample { flex: none }
  .sample:nth-child(n + 5) { display: none }
  .lifted { translate: 6px 0; rotate: -2deg; scale: 1 }
}
