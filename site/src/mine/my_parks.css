#my-parks { display: grid; grid-template-columns: minmax(0, 1fr); gap: 0.7rem; margin: 0; padding: 0; list-style: none }

.park { display: flex; flex-wrap: wrap; align-items: center; gap: 0.6rem 1.5rem; margin: 0; padding: 0.9rem 1.2rem; border: 1px solid var(--border); border-radius: 14px; background: var(--sheet); overflow-wrap: anywhere }
.park > :first-child { display: grid; flex: 1 1 16rem; gap: 0.3rem; min-width: 0 }
h3 { margin: 0; font: 700 1.2rem var(--font-heading) }
.serial { margin-left: 0.3rem; color: var(--muted-foreground); font: 600 0.9rem var(--font-sans); white-space: nowrap }
.park p { margin: 0; color: var(--muted-foreground); font-size: 0.9rem }
.buttons { display: flex; flex-wrap: wrap; gap: 0.3rem }
