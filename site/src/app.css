header { padding-inline: max(clamp(0.75rem, 2.5vw, 2rem), 50vw - 628px) }
.brand { white-space: nowrap; font: 600 1.2rem var(--font-heading) }
.brand :global(svg) { color: #f0cd78; background: #1f3d38 }

main {
  display: flex;
  flex-direction: column;
  gap: 1.1rem;
  width: 100%;
  max-width: 1320px;
  margin-inline: auto;
  padding: 1.25rem clamp(0.75rem, 2.5vw, 2rem) 2.5rem;
}

select { width: auto; max-width: 42vw }
