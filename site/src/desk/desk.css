#desk {
  display: grid;
  grid-template-columns: minmax(0, 1fr);
  gap: 0.85rem;
  overflow-wrap: anywhere;
  padding: 1.1rem 1.2rem;
  border: 1px solid var(--border);
  border-radius: 14px;
  background: var(--sheet);
  outline: none;
}

#desk :global(textarea) { min-height: 4rem; font-size: 1.1rem; scroll-margin-bottom: 17rem }

.actions { display: flex; flex-wrap: wrap; align-items: center; gap: 0.3rem }
.actions .primary { margin-left: auto }

#refused { display: grid; justify-items: start; gap: 0.3rem }
#refused small { color: var(--muted-foreground) }
#refused button { height: auto; text-align: start; white-space: normal }
