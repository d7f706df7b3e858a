#desk {
  display: grid;
  gap: 0.85rem;
  padding: 1.1rem 1.2rem;
  border: 1px solid var(--border);
  border-radius: 14px;
  background: var(--sheet);
  outline: none;
}

textarea {
  width: 100%;
  min-height: 4rem;
  border-width: 2px;
  font: 700 1.1rem/1.35 Helvetica, Arial, sans-serif;
  word-spacing: 0.15em;
  text-transform: uppercase;
  resize: none;
}

.actions { display: flex; flex-wrap: wrap; align-items: center; gap: 0.3rem }
.actions .primary { margin-left: auto }
