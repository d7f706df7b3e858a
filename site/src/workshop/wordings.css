.wording { display: grid; grid-template-columns: minmax(0, 1fr); gap: 0.7rem; padding-top: 0.85rem; border-top: 1px solid var(--border) }
.wording :global(textarea) { min-height: 3.6rem; font-size: 1.05rem }
