h2 { font-family: var(--font-heading); outline: none; }
