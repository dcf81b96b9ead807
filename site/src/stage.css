.stage { position: relative; container-type: size; overflow: hidden }
canvas { position: absolute; inset: 0; width: 100%; height: 100% }

.notices {
  position: absolute;
  inset: 0.6rem 0.6rem auto;
  display: flex;
  justify-content: space-between;
  align-items: start;
  gap: 0.5rem;
  pointer-events: none;
}

.notices button { margin-left: auto; pointer-events: auto }

.notices p {
  max-width: 22rem;
  margin: 0;
  padding: 0.45rem 0.75rem;
  border-radius: 8px;
  background: rgb(16 11 30 / 0.8);
  font-size: 0.9rem;
  line-height: 1.35;
}

.notices p:empty { padding: 0 }
#report { max-width: 17rem; margin-left: auto; color: var(--gold) }
