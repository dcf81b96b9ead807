.booking { display: grid; gap: 0.35rem; padding: 0.45rem 0 0.2rem; border-top: 1px solid var(--border) }
.summary { display: grid; grid-template-columns: 1fr auto; gap: 0.1rem 0.5rem; width: 100%; padding: 0.3rem 0.4rem; border-radius: 8px; font-size: 0.88rem; text-align: left }
.summary[aria-pressed="true"] { background: var(--muted); box-shadow: inset 0 0 0 1px white }
.prompt { justify-self: end; color: var(--chosen); font-size: 0.8rem }
.outlook, .fee { justify-self: end; font-weight: 700 }
.fee { color: var(--gold) }
.date { color: var(--muted-foreground) }
.terms { display: flex; flex-wrap: wrap; align-items: center; gap: 0.2rem 0.6rem }
.terms small { font-size: 0.82rem }
.causes { display: grid; gap: 0.3rem; font-size: 0.84rem }
.causes button { justify-content: start; width: 100%; height: auto; padding-block: 0.3rem; text-align: left; white-space: normal }
