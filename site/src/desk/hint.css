aside { display: grid; justify-items: start; gap: 0.3rem; padding: 0.7rem 0.9rem; border-radius: 8px; outline: none; background: var(--note) }
p { margin: 0 }
#passed { font: 700 1rem Helvetica, Arial, sans-serif; letter-spacing: 0.04em; word-spacing: 0.3em }
