.help { width: 40rem; font-size: 0.95rem }
.symptoms { padding: 0; list-style: none }
ol b { color: var(--gold) }
h2 { outline: none }
