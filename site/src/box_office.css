.box-office {
  display: flex;
  flex-wrap: wrap;
  align-items: center;
  gap: 0.6rem;
  padding: 0.7rem 1rem;
  border-top: 1px solid var(--border);
}

dl { display: flex; flex: 1 0 auto; gap: 1.4rem; margin: 0 }
dl div { display: block }
dt { color: var(--muted-foreground); font-size: 0.7rem; letter-spacing: 0.08em; text-transform: uppercase }
dd { margin: 0; font-size: 1.1rem; font-weight: 700; white-space: nowrap }
.total dd { color: var(--gold) }
#warning { flex-basis: 100%; margin: 0; color: var(--dead); font-size: 0.9rem; font-weight: 600; line-height: 1.3 }

/* This takes no room, but stays on the page so that a warning is read out when it comes. */
#warning:empty { position: absolute }

@media (width < 40rem) {
  dl { flex-basis: 100%; flex-wrap: wrap; justify-content: space-between; gap: 0.5rem }
  button { flex: 1 }
}
