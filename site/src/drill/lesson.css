.ties { display: grid; gap: 0.6rem; width: fit-content; margin: 0 auto; padding: 0; list-style: none; overflow-wrap: anywhere }
.ties li { margin: 0; padding-left: 0.8rem; border-left: 3px solid var(--brass) }
.ties p { margin: 0; font: 1.15rem var(--font-heading) }
b { color: var(--brass) }
small { font-style: italic; color: var(--muted-foreground) }

@media (width >= 960px) {
  .hang { padding-top: 0.5rem }
  .long { flex-wrap: wrap; row-gap: 1.25rem }
  .hang :global(.date) { margin-top: auto }
}
