.progress { display: flex; flex-wrap: wrap; align-items: center; gap: 0.25rem 1.5rem; margin-bottom: -0.4rem; font-size: 0.85rem; color: var(--muted-foreground) }
.progress > span { display: flex; align-items: center; gap: 0.45rem }
.anchored { margin-right: auto }
.anchored :global(svg) { color: var(--brass) }
.marks { display: flex; gap: 1px }
.marks i { width: 3px; height: 14px; border-radius: 1px; background: color-mix(in srgb, currentColor 30%, transparent) }
.marks .reached { background: var(--brass) }

@media (width < 40rem) {
  .progress { display: grid; grid-template-columns: minmax(0, 1fr) auto; column-gap: 0.5rem }
  .progress > span { grid-column: 1; flex-wrap: wrap; row-gap: 0 }
  .progress > :global(button) { grid-area: 1 / 2 / span 2 }
}
