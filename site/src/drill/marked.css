.marked { margin: 0.5rem auto 0 }
li { position: relative }
.moves .marked-face { outline: 3px solid var(--flag); outline-offset: 0 }
.moves { --flag: #f0805a }
.moves[data-tone="early"] { --flag: #6fb0f7 }
.moves[data-tone="doubted"] { --flag: #c795ec }

.flag { position: absolute; top: -12px; left: 50%; z-index: 1; translate: -50% 0; padding: 2px 10px; border-radius: 1rem; background: var(--flag); color: #1c1813; font-size: 0.75rem; font-weight: 700; white-space: nowrap }
.verdict { display: flex; align-items: center; gap: 3px; min-height: 1.2rem; font-size: 0.8rem; font-weight: 700; color: var(--tone) }

/* Equal columns, so that each thread starts under the middle of its card. */
@media (width >= 960px) {
  .hang { gap: 0 }
  .hang :global(.date) { margin-top: auto }
  .hang > li { flex: 1 1 0; padding-inline: 6px }
}

@media (width < 960px) {
  .marked { margin-top: 0 }
  .flag { top: 6px; right: 6px; left: auto; translate: none }
  .verdict { position: absolute; right: 10px; bottom: 6px }
  .moves :global(.title) { padding-right: 5.5rem }
}
