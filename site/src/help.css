p { color: var(--faded) }
b { color: var(--ivory) }
