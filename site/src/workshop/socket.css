li { display: grid; gap: 0.1rem; padding-top: 0.25rem; border-top: 1px solid var(--border); font-size: 0.88rem }
.heading, .life, .spares { display: flex; align-items: center; gap: 0.35rem }
.heading b { flex: 1 }
.spares { flex-wrap: wrap; min-height: 1.6rem }
button { height: 1.6rem; min-height: 0; padding-block: 0 }
small { color: var(--muted-foreground); font-size: 0.78rem }
.life small { width: 8.5rem; text-align: right }
.gauge { flex: 1; height: 5px; border-radius: 3px; background: var(--muted) }
.gauge span { display: block; height: 100%; border-radius: inherit; background: currentColor; transition: width 0.3s }
