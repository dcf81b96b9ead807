/* These go below the wall, where there's never a cell or an outline's label. */
.notices { grid-area: 3 / 1; z-index: 1; display: flex; flex-direction: column; min-height: 3.6rem; padding: 0.6rem 1rem }
.notices p { margin: 0; font-size: 0.9rem; line-height: 1.35 }
.notices button { margin-left: auto }
#report { color: var(--gold) }

/* In a wide window they lie over the road. A show needs that, so its button goes in the sky.

   On every frame, the `foreground` is at least 17% of the height of `layout.shot`, as layout.tests
   checks. So the notices get 17 parts of the height and the stage's row the other 83, and the stage
   runs on under them, since its row is 0.83 of it. If they need more room, the stage shrinks. */
@media (width >= 72rem) {
  /* With `.yard`, this outranks the rows in style.css, whichever sheet comes first. */
  :global(.yard .roadside) { position: relative; grid-template-rows: auto minmax(0, 83fr) minmax(auto, 17fr) auto }
  :global(.stage) { height: calc(100% / 0.83) }
  .notices { align-self: end; align-items: start; min-height: auto; padding: 0 }
  .notices p:not(:empty) { padding: 0.15rem 1rem; border-radius: 0 8px 8px 0; background: rgb(16 11 30 / 0.8) }
  .notices button { position: absolute; grid-area: 2 / 1; top: 0.6rem; right: 0.6rem }
}
