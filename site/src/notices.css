/* These go below the wall, where there's never a cell or an outline's label. */
.notices { grid-area: 3 / 1; z-index: 1; display: flex; flex-direction: column; min-height: 3.6rem; padding: 0.6rem 1rem }
.notices p { margin: 0; font-size: 0.9rem; line-height: 1.35 }
.notices button { margin-left: auto }
#report { color: var(--gold) }

/* In a wide window they lie over the road. A show needs that, so its button goes in the sky. */
@media (width >= 72rem) {
  .notices { align-self: end; align-items: start; min-height: auto; padding: 0 }
  .notices p:not(:empty) { padding: 0.15rem 1rem; border-radius: 0 8px 8px 0; background: rgb(16 11 30 / 0.8) }
  .notices button { position: absolute; grid-area: 2 / 1; top: 0.6rem; right: 0.6rem }
}
