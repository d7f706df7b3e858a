.wording { display: grid; grid-template-columns: minmax(0, 1fr); gap: 0.7rem; padding-top: 0.85rem; border-top: 1px solid var(--border) }
textarea { width: 100%; min-height: 3.6rem; border-width: 2px; font: 700 1.05rem/1.35 Helvetica, Arial, sans-serif; word-spacing: 0.15em; text-transform: uppercase; resize: none }
