#desk {
  display: grid;
  grid-template-columns: minmax(0, 1fr);
  gap: 0.85rem;
  overflow-wrap: anywhere;
  padding: 1.1rem 1.2rem;
  border: 1px solid var(--border);
  border-radius: 14px;
  background: var(--sheet);
  outline: none;
}

textarea {
  width: 100%;
  min-height: 4rem;
  border-width: 2px;
  font: 700 1.1rem/1.35 Helvetica, Arial, sans-serif;
  word-spacing: 0.15em;
  text-transform: uppercase;
  resize: none;
  scroll-margin-bottom: 17rem;
}

.actions { display: flex; flex-wrap: wrap; align-items: center; gap: 0.3rem }
.actions .primary { margin-left: auto }

#refused { display: grid; justify-items: start; gap: 0.3rem }
#refused small { color: var(--muted-foreground) }
#refused button { height: auto; text-align: start; white-space: normal }
