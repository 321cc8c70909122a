.results { display: grid; margin: 0; padding-block: 0.25rem; list-style: none }
li { display: grid; grid-template-columns: minmax(0, 3fr) minmax(0, 4fr) minmax(0, 5fr); align-items: center; gap: 0.5rem 1.5rem; margin: 0; padding-block: 0.7rem }
li + li { border-top: 1px solid #ffffff1a }

.said { overflow-wrap: anywhere }
.said p { margin: 0 }
.verdict { margin-right: 0.3rem; font: 600 1.15rem var(--font-heading); color: var(--tone) }
.standing { font-size: 0.85rem; font-weight: 600; color: var(--tone) }
.reply, .note { font-size: 0.85rem; color: #c9d3c9 }
.note { display: block; font-style: italic }

figure { margin: 0; padding-inline: 1rem }
figcaption { display: flex; flex-wrap: wrap; justify-content: center; gap: 0 1rem; margin: 0 -1rem 0.3rem; font-size: 0.8rem; color: inherit }
figcaption span { display: flex; align-items: center; gap: 0.35rem }

/* The three marks are at different heights, so that all show when they fall on one year. */
.marks { position: relative; height: 32px }
.marks i { position: absolute; bottom: 0 }
.claimed { width: 12px; height: 10px; background: #f1ead9; clip-path: polygon(0 0, 100% 0, 50% 100%) }
.hers { width: 12px; height: 12px; background: var(--tone); clip-path: polygon(50% 0, 100% 50%, 50% 100%, 0 50%) }
.truth { box-sizing: content-box; height: 8px; padding-inline: 4px; border-radius: 4px; background: var(--brass) }
.within-margin { height: 100%; border-radius: 4px 4px 0 0; background: #ffffff14 }
.marks .claimed { bottom: 20px; margin-left: -6px }
.marks .hers { bottom: 6px; margin-left: -6px }
.marks .truth { bottom: -4px; margin-left: -4px }

@media (width < 960px) {
  li { grid-template-columns: minmax(0, 1fr) }
}
