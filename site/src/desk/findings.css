.speech { display: flex; align-items: center; gap: 0.7rem }
.verdict { margin: 0; font: italic 1.08rem/1.3 var(--font-heading) }
.verdict.lawful { color: var(--lawful); font-weight: 700 }

ul { margin: 0; padding: 0 0 0 0.7rem; border-left: 3px solid var(--tape); list-style: none; font-size: 0.88rem }
li { margin: 0.1rem 0 }
b { color: var(--unlawful) }
