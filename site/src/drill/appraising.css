.sheet { display: grid; justify-content: center; grid-template-columns: minmax(0, 52rem); gap: 10px; margin: 0; list-style: none }
li { display: grid; grid-template-columns: minmax(0, 1fr) 8.5rem 7.5rem 8.5rem; align-items: center; gap: 0.25rem 0.75rem; margin: 0 }

.claim { display: grid; margin: 0; text-align: center }
.claim small { font-size: 0.72rem; letter-spacing: 0.12em; text-transform: uppercase; color: #d9c48f }
.claim b { font: 700 1.5rem / 1.1 var(--font-heading); font-variant-numeric: lining-nums; white-space: nowrap }

li button, li input { width: 100%; height: 2.6rem; border: 1px solid #d9c48f99; background: #0003; color: inherit }
li input::placeholder { color: #b9c6bb }
li button[aria-pressed="true"] { background: #e0b455; color: #2a251d }
li input[aria-invalid="true"] { border-color: var(--late) }
li input, .prompt button { scroll-margin-block: 5rem calc(var(--nav-height) + 2rem) }
li :focus-visible { outline: 2px solid #f0cd78; outline-offset: 1px }
.refusal { grid-column: 1 / -1; text-align: end; color: var(--late) }

.prompt { display: grid; justify-items: center; gap: 0.3rem }
.prompt small { color: var(--muted-foreground) }

@media (width < 700px) {
  .sheet { gap: 1.1rem }
  li { grid-template-columns: repeat(3, minmax(0, 1fr)); gap: 0.4rem 0.5rem }
  li button, li input { padding-inline: 0.4rem }
  li button :global(svg) { display: none }
  li > :global(.face) { grid-column: 1 / -1 }
  .claim b { font-size: 1.2rem }
}
