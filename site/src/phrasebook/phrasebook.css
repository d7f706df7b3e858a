#phrasebook { padding: 1.1rem 1.2rem; border: 1px solid var(--border); border-radius: 14px; background: var(--sheet); scroll-margin-top: 0.75rem }
h2 { margin: 0 0 0.4rem; font: 700 1.3rem var(--font-heading) }
h3 { margin: 1.1rem 0 0.4rem; color: var(--primary-text); font-size: 0.95rem }
p { margin: 0.7rem 0; color: var(--muted-foreground) }

dl { display: block; margin: 0 }
dl div { display: flex; flex-wrap: wrap; align-items: baseline; gap: 0.3rem 1rem; padding: 0.6rem 0; border-top: 1px solid var(--border) }
dt { width: 7.5rem; color: var(--foreground); font-weight: 700 }
dd { display: flex; flex: 1 1 18rem; flex-wrap: wrap; gap: 0.35rem; margin: 0 }
dd small { width: 100%; color: var(--muted-foreground); font-size: 0.85rem }

.example { padding: 0.25rem 0.5rem; border-radius: 5px; background: var(--paper); font: 700 0.82rem/1.3 Helvetica, Arial, sans-serif; word-spacing: 0.12em; text-transform: uppercase }

ul { columns: 14rem; margin: 0; padding: 0; list-style: none }
ul.series { columns: 1 }
li { margin: 0; padding: 0.2rem 0; border-top: 1px solid var(--border); break-inside: avoid }
