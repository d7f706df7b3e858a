.sheet { display: grid; gap: 0.85rem; padding: 1.1rem 1.2rem; border: 1px solid var(--border); border-radius: 14px; background: var(--sheet); overflow-wrap: anywhere }
small { color: var(--muted-foreground); font-size: 0.85rem }
.name, select { width: 100%; min-width: 0 }

#overview { grid-template-columns: repeat(auto-fit, minmax(min(17rem, 100%), 1fr)); gap: 1rem 2rem; margin-bottom: 0.7rem; --gap: 0.5rem }
#overview small { display: block; margin-top: 0.4rem }

#bench { grid-template-columns: minmax(0, 1fr) }
header { display: flex; flex-wrap: wrap; align-items: center; justify-content: space-between; gap: 0.3rem }
h2 { display: flex; align-items: center; gap: 0.55rem; margin: 0; font-size: 1.15rem; scroll-margin: 1.5rem 0 20rem }
.pair { display: grid; grid-template-columns: 1fr 1fr; gap: 0.8rem }

#approval > header { gap: 0.6rem }
#approval h2 { font: 700 1.3rem var(--font-heading) }
#approval.approved h2 { color: var(--lawful) }
