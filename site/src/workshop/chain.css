.link-row { flex: 1; font-size: 0.84rem }
.position { width: 1.1rem; color: var(--muted-foreground); font-weight: 700; text-align: right }
.reception { width: 2.7rem; font-size: 0.78rem; text-align: right }
section :global(li) { padding: 0.1rem 0.25rem; gap: 0.1rem }
