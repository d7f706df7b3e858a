#certificate { padding: 1.5rem clamp(1rem, 4vw, 2.5rem); border: 6px double #b8923a; border-radius: 6px; background: var(--sheet) }
h2 { margin: 0; font: 700 1.5rem var(--font-heading); text-align: center }
p { margin: 0.3rem 0 1.2rem; font: italic 1.05rem var(--font-heading); text-align: center; overflow-wrap: anywhere }
ol { display: grid; grid-template-columns: repeat(auto-fit, minmax(min(20rem, 100%), 1fr)); gap: 1rem 2rem; margin: 0; padding: 0; list-style: none }
li { display: flex; align-items: baseline; gap: 0.7rem; margin: 0 }
li div { display: grid }
del, small { color: var(--muted-foreground); font-size: 0.8rem }
del { text-decoration-color: var(--tape) }
