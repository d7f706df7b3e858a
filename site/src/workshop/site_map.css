#site-map { display: grid; grid-template: 2.6rem 2.2rem 2.6rem / 1fr 2.6rem 1fr 2.6rem 1fr }

.plot { display: flex; align-items: center; justify-content: center; gap: 0.2rem; min-width: 0; padding: 0; border: 1.5px dashed var(--input); border-radius: 8px; color: var(--muted-foreground); font-size: 0.9rem; cursor: pointer }
.plot.taken { border-style: solid; background: var(--paper); font-size: 1.15rem }
.plot[aria-current] { border-color: var(--primary); box-shadow: inset 0 0 0 1.5px var(--primary) }

.path { display: grid; grid-template-columns: auto; place-content: center; place-items: center; gap: 0; margin: 0; cursor: pointer }
.path input { margin: 0 }
.path:has(:checked) { background: linear-gradient(#d9c48c, #d9c48c) center / 1.7rem 100% no-repeat }
.path.across:has(:checked) { background-size: 100% 1.7rem }
