.named { display: flex; align-items: center; gap: 0.75rem; white-space: normal; overflow-wrap: anywhere }
.named strong { font: 600 1.05rem / 1.2 var(--font-heading) }
.named small { display: block; font-weight: 400; color: var(--muted-foreground) }
.thumb { flex: none; width: 48px; height: 32px; overflow: hidden; border-radius: 3px }
.thumb :global(svg) { display: block; width: 100%; height: 100% }
.dates { white-space: nowrap }
.standing { color: var(--tone); font-weight: 600; white-space: nowrap }
.actions { display: flex }
