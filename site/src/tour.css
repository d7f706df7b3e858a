nav { display: flex; flex-wrap: wrap; gap: 0.35rem; margin-left: auto }
.places { display: flex; gap: 0.35rem }

/* Each park is a little gateway, which turns green once it's open. */
nav button {
  display: grid;
  place-items: center;
  width: 2.15rem;
  height: 2.15rem;
  min-height: 0;
  padding: 0.15rem 0 0;
  border: 1.5px solid var(--input);
  border-radius: 1.1rem 1.1rem 4px 4px;
  background: var(--sheet);
  font-weight: 700;
  cursor: pointer;
}

nav button.open { border-color: #1c7440; background: #1c7440; color: #fff }
button[aria-current] { box-shadow: 0 3px 0 var(--paper), 0 6px 0 var(--tape) }

#opening {
  display: flex;
  align-items: center;
  justify-content: space-between;
  gap: 1rem;
  padding: 0.8rem 1rem;
  border-radius: 10px;
  background: #1c7440;
  color: #fff;
}

#opening h2 { margin: 0; color: inherit; font: 700 1.25rem var(--font-heading) }
#opening p { margin: 0 }
#opening a { color: inherit; text-decoration: underline }
#opening button { flex: none; border: 0; background: #fffaeb; color: #17472c; font-weight: 700 }

@media (max-width: 480px) {
  nav { flex: 1 0 100%; flex-wrap: nowrap; gap: 3px; min-width: 0 }
  nav button { flex: 1; min-width: 0 }
}
