/* A card is printed on the same stock in either color scheme. */
.face {
  color-scheme: light;
  position: relative;
  display: flex;
  flex-direction: column;
  gap: 7px;
  width: 100%;
  height: 100%;
  padding: 7px;
  border-radius: 5px;
  background: #fffcf4;
  color: #2a251d;
  box-shadow: 0 1px 2px #0004, 0 6px 14px -6px #0007;
  text-align: start;
}

.pinned { background: #f1deab; box-shadow: inset 0 0 0 2px #c79a3a, 0 1px 2px #0004 }

.picture { flex: none; aspect-ratio: 3 / 2; overflow: hidden; border-radius: 2px }
.picture :global(svg) { display: block; width: 100%; height: 100% }

.pin {
  position: absolute;
  top: -11px;
  left: calc(50% - 13px);
  display: grid;
  place-items: center;
  width: 26px;
  height: 26px;
  border-radius: 50%;
  background: linear-gradient(#f0cd78, #c79a3a);
  color: #3a2a08;
  box-shadow: 0 1px 3px #0008;
}

.words { display: flex; flex: 1; flex-direction: column; gap: 2px; min-width: 0; padding: 0 2px; overflow-wrap: anywhere }
.title { font: 600 0.98rem / 1.15 var(--font-heading) }
.school { font-size: 0.72rem; line-height: 1.25; color: #645a48 }
.date { padding-top: 3px; font: 700 1.08rem / 1.2 var(--font-heading); font-variant-numeric: lining-nums }

/* The type shrinks with the card, so that a full row doesn't break words. */
@media (width >= 960px) {
  .words { container-type: inline-size }
  .title { font-size: clamp(0.78rem, 15cqi, 1.02rem) }
  .school { font-size: clamp(0.64rem, 12cqi, 0.74rem) }
  .date { font-size: clamp(0.8rem, 18cqi, 1.08rem) }
}

.lying { flex-direction: row; align-items: center; gap: 10px; height: auto; padding: 6px }
.lying .picture { width: 66px }

@media (width < 960px) {
  .face { flex-direction: row; align-items: center; gap: 10px; padding: 6px }
  .picture { width: 66px }
  .pin { top: calc(50% - 13px); left: -9px }
}
