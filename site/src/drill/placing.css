.table { display: flex; flex-direction: column; gap: 1.25rem; --between: clamp(22px, 2.1vw, 30px) }

/* The lists are extra/sortable's. Each row's handle, card and gaps lie in one cell of a grid. */
.table .hang { flex-wrap: nowrap; align-items: stretch; min-height: 176px }
.table .row-cards { gap: var(--between); padding-inline: var(--between) }
.table :global(.sortable-row) { display: grid; grid-template: 1fr / minmax(0, 1fr); align-items: stretch; padding: 0; border: 0; background: none }
.table :global(.sortable-row > *) { grid-area: 1 / 1 }
.table :global(.sortable-gap) { border: 2px dashed #c79a3a; border-radius: 5px; background: #e0b45522 }
.table :global(.sortable-handle) { z-index: 1; place-self: end; margin: 0; color: #2a251d }
.table :global(.sortable-row:has(.pinned)) { cursor: default }
.table :global(.sortable-row:has(.pinned) > .sortable-handle) { display: none }

.arrow { display: flex; align-items: center; gap: 0.75rem; margin-bottom: 1.1rem; font-size: 0.75rem; letter-spacing: 0.12em; text-transform: uppercase; color: #d9c48f }
.arrow span:first-child { display: flex; flex: 1; align-items: center; gap: 0.75rem }
.arrow span:first-child::after { content: ""; flex: 1; border-top: 2px solid #c79a3a88 }

.rail { display: grid; grid-template-columns: minmax(0, 1fr) }
.rail > *, .rail > .hang { grid-area: 1 / 1 }

.gap {
  display: grid;
  place-items: center;
  justify-self: start;
  width: var(--between);
  height: auto;
  margin-left: calc(-1 * var(--between));
  padding: 0;
  border-radius: 6px;
  cursor: pointer;
}

.gap.last { justify-self: end; margin: 0 calc(-1 * var(--between)) 0 0 }
.gap.first { justify-self: center; width: 150px; margin: 0; border: 2px dashed #c79a3a88 }
.gap span { display: grid; place-items: center; width: 22px; height: 22px; border: 1px solid #d9c48f99; border-radius: 50%; font-size: 0.78rem; color: #ecdcae }
.gap:focus-visible span { background: #e0b455; color: #2a251d }
.dragging .gap { visibility: hidden }

@media (hover: hover) {
  .gap:hover { background: #e0b45526 }
  .gap:hover span { background: #e0b455; color: #2a251d }
}

@media (width >= 960px) {
  .table :global(.words) { padding-bottom: 0.9rem }
  .table.placed { --between: 12px }
}

.tray { display: flex; flex-direction: column; gap: 0.9rem }
.next { outline: 3px solid var(--primary); outline-offset: 2px }
.prompt { order: -1; display: grid; justify-items: center; align-content: center; gap: 0.3rem; min-height: 3.75rem; text-align: center }
.prompt > * { margin: 0 }
.prompt p { font: 1.25rem var(--font-heading) }
.prompt small { color: var(--muted-foreground) }

/* On a narrow screen the row runs down the page, and the next card waits at the bottom. */
@media (width < 960px) {
  .table { gap: 0.5rem; --between: 32px }
  .table .hang { min-height: 58px }
  .table .row-cards { padding: var(--between) 0 }
  .table :global(.sortable-handle) { align-self: center; margin-right: 8px }
  .table :global(.words) { padding-right: 2.5rem }
  .arrow { margin-bottom: 0 }
  .arrow span:last-child { display: none }
  .gap { place-self: start stretch; width: auto; height: var(--between); margin: calc(-1 * var(--between)) 0 0 }
  .gap.last { place-self: end stretch; margin: 0 0 calc(-1 * var(--between)) }
  .gap.first { place-self: stretch; width: auto; height: auto }
  .tray { position: sticky; bottom: var(--nav-height); z-index: 2; gap: 0.5rem; margin-inline: -0.75rem; padding: 0.5rem 1.5rem 0.75rem; border-top: 1px solid var(--border); background: var(--background) }
  .table .hand-cards > :global(.sortable-row:not(:has(.next))), .table.placed .hand-cards { display: none }
  .prompt { min-height: 0 }
  .prompt p { display: none }
}

/* A phone on its side has no room for the hint, which would cover the first gap. */
@media (width < 960px) and (height < 26rem) {
  .tray { gap: 0 }
  .prompt small { display: none }
}
