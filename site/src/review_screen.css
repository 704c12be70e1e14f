.side { --gap: .6rem; align-content: start; padding: 1rem; border-radius: var(--radius); background: var(--background) }
