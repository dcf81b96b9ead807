/* This stands aside, so that the tower can be admired. */
.finale { width: 25rem; margin-right: 1rem; border-color: var(--gold) }
.finale::backdrop { background: linear-gradient(to left, rgb(0 0 0 / 0.75) 27rem, transparent 27rem); backdrop-filter: none }
h2 { color: var(--gold) }
