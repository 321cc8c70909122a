figure { margin: 0; padding-inline: 1.5rem }
.lane { display: grid; grid-template-columns: 9.5rem minmax(0, 1fr); gap: 0 1rem }

/* Cards that overlap go on further lines, below the track. */
.lane { --tier-height: 15px; --below: calc(var(--last-tier, 0) * var(--tier-height)); padding-bottom: var(--below) }
.track .dot { margin-bottom: calc(-1 * var(--tier) * var(--tier-height)) }

.name { display: grid; align-content: end; padding-block: 3px; line-height: 1.2; overflow-wrap: anywhere }
.name strong { font: 600 1rem / 1.15 var(--font-heading) }
.name small { font-size: 0.72rem; color: #b9c6bb }

.track { position: relative; min-height: 42px; border-top: 1px solid #ffffff12 }
.shifted .track { min-height: calc(68px + 1rem) }
.track i { position: absolute; box-sizing: content-box }

.band { bottom: calc(8px - var(--below)); height: calc(26px + var(--below)); margin-left: -11px; padding-inline: 11px; border-radius: 13px; opacity: 0.42 }

.ghost { display: flex; justify-content: center; bottom: 38px; height: 22px; margin-left: -11px; padding-inline: 10px; border: 1.5px dashed var(--tone); border-radius: 13px; color: var(--tone); font-size: 0.75rem; line-height: 22px }
.ghost[data-tone="early"]::after { content: "←" }
.ghost[data-tone="late"]::after { content: "→" }

/* The words go above the outline, which may be narrower than they are, and never leave the track. */
.remembered { position: absolute; bottom: 64px; left: var(--middle); translate: calc(-1 * var(--middle)); color: var(--tone); font-size: 0.75rem; line-height: 1rem; white-space: nowrap }

.track .slip { box-sizing: border-box; bottom: 24px; height: 12px; border: solid var(--tone); border-width: 2px 0 0 2px; border-top-left-radius: 8px }
.track .slip[data-tone="early"] { border-width: 2px 2px 0 0; border-radius: 0 8px 0 0 }
.slip::after { content: ""; position: absolute; top: -6px; right: -6px; border: 5px solid transparent; border-left: 7px solid var(--tone); border-right: 0 }
.slip[data-tone="early"]::after { right: auto; left: -6px; scale: -1 1 }

.dot { bottom: 14px; height: 10px; margin-left: -7px; padding-inline: 5px; border: 2px solid #1a332f; border-radius: 7px; background: var(--tone) }
.dot[data-tone="new"] { border-color: #9db0a6; background: #24443e }
.dot[data-tone="barred"] { border-color: var(--brass); background: #24443e }
.track .dot:hover { z-index: 1; border-color: white }

.wrong-years { position: relative; height: calc(var(--lines) * 12px + 4px) }
.wrong-years i { position: absolute; top: calc(var(--tier) * 12px) }
.reach { height: 6px; border: solid var(--tone); border-width: 0 0 2px 2px; border-bottom-left-radius: 5px }
[data-tone="early"] > .reach { scale: -1 1 }
.dot.year { width: 10px; height: 10px; padding: 0; border: 0; border-radius: 0; clip-path: polygon(50% 0, 100% 50%, 50% 100%, 0 50%) }
.wrong-years .year { margin-left: -5px }

figcaption { display: flex; flex-wrap: wrap; justify-content: center; gap: 0.25rem 1.25rem; margin-top: 0.5rem; font-size: 0.8rem; color: inherit }
figcaption span { display: flex; align-items: center; gap: 0.35rem }
figcaption .dot { width: 14px; height: 14px; margin: 0; padding: 0 }

@media (width < 700px) {
  figure { padding-inline: 1rem }
  .lane { grid-template-columns: minmax(0, 1fr) }
  .name { display: flex; align-items: baseline; gap: 0.5rem; border-top: 1px solid #ffffff12 }
  .track { min-height: 40px; border: 0 }
  .track .dot { bottom: 16px; height: 7px; margin-left: -4px; padding-inline: 3px; border-width: 1px }
  .shifted .track { min-height: 70px }
  .remembered { display: none }
}
