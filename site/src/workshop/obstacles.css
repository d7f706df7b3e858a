ul { margin: 0; padding: 0 0 0 0.7rem; border-left: 3px solid var(--tape); list-style: none; font-size: 0.92rem; overflow-wrap: anywhere }
li { margin: 0.2rem 0 }
