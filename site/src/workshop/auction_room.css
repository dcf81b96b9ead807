.bids { display: flex; align-items: center; gap: 0.4rem; min-height: 2.9rem }
.bids p { font-weight: 600 }
button { display: grid; flex: 1; gap: 0; height: auto; padding: 0.3rem; line-height: 1.2 }
button b { color: var(--gold) }
button small { color: var(--muted-foreground); font-weight: 400 }
