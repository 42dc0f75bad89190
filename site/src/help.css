.help { width: min(52rem, 100vw - 1.5rem); max-width: none }
.columns { --column-width: 18rem; --gap: 2rem }
.columns p { margin: 0 0 0.8rem }
.columns .keys { margin-top: 1.2rem }
.example { display: grid; grid-template-columns: max-content 1fr; align-items: center; gap: 0.7rem; padding: 0.7rem; border-radius: var(--radius); background: var(--crust) }
