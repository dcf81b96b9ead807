.notices {
  position: relative;
  grid-area: 2 / 1;
  padding: 0.6rem;
  display: flex;
  justify-content: space-between;
  align-items: start;
  gap: 0.5rem;
  pointer-events: none;
}

.notices button { margin-left: auto; pointer-events: auto }

.notices p {
  max-width: 22rem;
  margin: 0;
  padding: 0.45rem 0.75rem;
  border-radius: 8px;
  background: rgb(16 11 30 / 0.8);
  font-size: 0.9rem;
  line-height: 1.35;
}

.notices p:empty { padding: 0 }
#report { margin-left: auto; color: var(--gold) }

/* A narrow screen has no sky to spare, so these go under the wall. */
@media (width < 72rem) {
  .notices { grid-area: 3 / 1; flex-direction: column; justify-content: start; gap: 0; min-height: 3.6rem; padding-inline: 1rem }
  .notices p, #report { max-width: none; margin: 0; padding: 0; background: none }
}
