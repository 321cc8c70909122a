.remarks { display: grid; grid-template-columns: repeat(auto-fill, minmax(min(22rem, 100%), 1fr)); gap: 0.9rem 1.5rem; margin: 0; padding: 0; list-style: none }
li { margin: 0; padding-left: 0.8rem; border-left: 3px solid var(--tone); overflow-wrap: anywhere }
p { margin: 0 }
small { display: block; margin-top: 0.15rem; font-style: italic; color: var(--muted-foreground) }
.cause { font-weight: 600; color: var(--tone) }
