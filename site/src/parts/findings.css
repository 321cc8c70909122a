.shift, .misdated {
  display: flex;
  flex-wrap: wrap;
  align-items: center;
  gap: 0.6rem 1rem;
  padding: 0.9rem 1.1rem;
  border: 1px solid color-mix(in srgb, var(--tone) 45%, transparent);
  border-radius: 10px;
  background: color-mix(in srgb, var(--tone) 9%, var(--background));
  overflow-wrap: anywhere;
}

:is(.shift, .misdated) > :global(svg) { width: 1.75rem; height: 1.75rem; color: var(--tone) }
:is(.shift, .misdated) > div { flex: 1 1 14rem }
h2 { margin: 0 0 0.15rem; font-size: 1.25rem; color: var(--tone) }
p { margin: 0 }
small { color: var(--muted-foreground) }
button { height: auto; min-height: 2.25rem; border-color: transparent; background: var(--tone); color: var(--background); font-weight: 600; white-space: normal }
.second { border: 1px solid var(--tone); background: none; color: var(--tone) }
.years { display: flex; flex-wrap: wrap; align-items: center; gap: 0.3rem 1rem; margin-top: 0.4rem }
.years button { min-height: 1.9rem }

.misdated { align-items: start }
ul { display: grid; gap: 0.5rem; margin: 0; padding: 0; list-style: none }
li { display: flex; flex-wrap: wrap; align-items: center; gap: 0.3rem 1rem; margin: 0 }
li p { flex: 1 1 14rem }

.why-wrong { font-size: 0.85rem; opacity: 0.8 }
