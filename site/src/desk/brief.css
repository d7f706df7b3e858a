h2 { display: flex; align-items: center; gap: 0.55rem; margin: 0; font-size: 1.25rem }

.disc {
  display: inline-grid;
  flex: none;
  place-items: center;
  width: 1.55em;
  height: 1.55em;
  border-radius: 50%;
  background: var(--paint);
  color: var(--on-paint);
  font: 700 0.85em/1 var(--font-sans);
}

.brief { display: grid; grid-template-columns: auto 1fr; align-items: baseline; gap: 0.4rem 0.9rem; margin: 0 }
dt { color: var(--muted-foreground); font-size: 0.72rem; font-weight: 700; letter-spacing: 0.08em; text-transform: uppercase }
dd { margin: 0 }
ul { display: grid; gap: 0.2rem; margin: 0; padding: 0; list-style: none }
li { display: flex; align-items: baseline; gap: 0.45rem; margin: 0 }
em { color: var(--muted-foreground) }
