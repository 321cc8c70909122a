.margin { display: flex; flex-wrap: wrap; align-items: center; gap: 0.4rem 0.75rem }
.margin small { flex: 1 1 16rem }
.margin .segmented { flex-wrap: wrap }
@media (width < 400px) { .margin button { padding-inline: 0.45rem } }

.below { display: grid; grid-template-columns: repeat(auto-fit, minmax(min(22rem, 100%), 1fr)); gap: 1.25rem 3rem }
h2 { margin: 0 0 0.5rem; font-size: 1.25rem }

.misses, .wrong { display: grid; gap: 0.6rem; margin: 0; padding: 0; list-style: none; overflow-wrap: anywhere }
.wrong { grid-template-columns: repeat(auto-fill, minmax(min(22rem, 100%), 1fr)); column-gap: 3rem }
:is(.misses, .wrong) li { margin: 0; padding-left: 0.8rem; border-left: 3px solid var(--tone) }
:is(.misses, .wrong) p { margin: 0 }
:is(.misses, .wrong) small { color: var(--muted-foreground) }

.gaps { display: flex; align-items: end; gap: 3px; height: 110px; border-bottom: 1px solid var(--muted-foreground) }
.gaps i { flex: 0 1 30px; min-height: 2px; border-radius: 3px 3px 0 0; background: color-mix(in srgb, var(--muted-foreground) 40%, transparent) }
.gaps .clean { background: var(--right) }
