.booking { display: grid; gap: 0.35rem; padding: 0.45rem 0 0.2rem; border-top: 1px solid var(--border) }
.summary { display: grid; grid-template-columns: 1fr auto; gap: 0.1rem 0.5rem; font-size: 0.88rem }
.outlook, .fee { justify-self: end; font-weight: 700 }
.on_course { color: var(--good) }
.wears_out { color: var(--tired) }
.not_ready { color: var(--dead) }
.fee { color: var(--gold) }
.date { color: var(--muted-foreground) }
.terms { display: flex; flex-wrap: wrap; align-items: center; gap: 0.2rem 0.6rem }
.terms small { font-size: 0.82rem }
