.masthead, main { max-width: 1440px; margin: 0 auto; padding: 0 1.5rem }

.masthead { display: flex; flex-wrap: wrap; align-items: center; justify-content: space-between; gap: 0.5rem 1.5rem; padding-block: 0.8rem }
h1 { margin: 0; font-size: 1.6rem }

main {
  display: grid;
  grid-template: "welcome side" auto "picture side" auto "below side" 1fr / minmax(0, 1fr) clamp(22rem, 32vw, 27rem);
  gap: 0.7rem 1.5rem;
  padding-bottom: 3rem;
}

.welcome { grid-area: welcome; display: flex; align-items: center; gap: 1rem; min-height: 2.7rem; margin: 0 }
.welcome h2 { flex: none; max-width: 60%; overflow-wrap: anywhere; margin: 0; color: var(--primary-text); font: 700 1.4rem var(--font-heading); outline: none }
.welcome p { margin: 0; padding-left: 1rem; border-left: 1px solid var(--border); color: var(--foreground); font-size: 0.92rem; line-height: 1.35 }

main.listing { grid-template: "welcome" / minmax(0, 60rem) }

.picture { grid-area: picture }
.below { grid-area: below; display: grid; grid-template-columns: minmax(0, 1fr); align-content: start; gap: 1rem; padding-top: 0.3rem }

/* The desk stays in view while the page is scrolled to the phrasebook. */
.side { grid-area: side; align-self: start; position: sticky; top: 0.75rem; display: grid; gap: 0.75rem; max-height: calc(100dvh - 1.5rem); overflow-y: auto }
.side footer { display: flex; flex-wrap: wrap; justify-content: flex-end }

@media (max-width: 960px) {
  .masthead, main { padding-inline: 0.6rem }
  main { grid-template: "welcome" "picture" "side" "below" / minmax(0, 1fr) }
  .welcome { display: block }
  .welcome h2 { max-width: none }
  .welcome p { padding: 0; border: 0 }
  .side { position: static; grid-template-columns: minmax(0, 1fr); max-height: none; overflow: visible }
}
