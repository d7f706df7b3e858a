.tiles { display: grid; gap: 0.6rem; outline: none }
.words, .tray { display: flex; flex-wrap: wrap; align-items: center }
.words { gap: 0.7rem 0.35rem; padding-top: 0.2rem }

.tile, .offer {
  width: auto;
  max-width: 100%;
  border: 1px solid var(--border);
  border-radius: 5px;
  font-family: Helvetica, Arial, sans-serif;
  font-weight: 700;
  text-transform: uppercase;
  overflow-wrap: anywhere;
  cursor: pointer;
}

.tile { position: relative; padding: 0.4rem 0.55rem; background: var(--paper); box-shadow: 0 2px 0 var(--border); font-size: 0.95rem }
.tile:hover { filter: brightness(0.95) }
.tile.taped { border-color: #8f101c; background: var(--tape); box-shadow: 0 2px 0 #8f101c; color: #fff }
.tile.puzzling .text { text-decoration: underline wavy #e08a00 2px; text-underline-offset: 3px }
.tile[aria-expanded="true"] { outline: 2px solid var(--foreground); outline-offset: 2px }

.tags { position: absolute; top: -0.65rem; right: -0.15rem; display: flex; gap: 2px; font-size: 0.78rem }
.tags :global(.disc) { box-shadow: 0 0 0 1.5px var(--sheet) }

.tray { gap: 0.3rem; min-height: 2.9rem; padding: 0.4rem 0.6rem; border-radius: 8px; background: var(--paper) }
.tray small { margin-right: 0.2rem; color: var(--muted-foreground); font-size: 0.86rem }
.offer { padding: 0.3rem 0.5rem; background: var(--sheet); font-size: 0.84rem }
.offer:hover { border-color: var(--primary); color: var(--primary-text) }
