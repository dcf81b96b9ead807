.open-set { box-shadow: inset 0 0 0 1px var(--chosen) }
#open-set { scroll-margin: 2rem 0 12rem }
.floor-row { display: grid; gap: 0.3rem; padding: 0.4rem 0 0.2rem; border-top: 1px solid var(--border) }
button.set-row { width: 100%; padding: 0.15rem 0 }
button.set-row[aria-pressed="true"] { background: none; color: var(--chosen) }
.actions { display: grid; grid-template-columns: repeat(3, 1fr); gap: 0.4rem }
.mend:enabled { border-color: var(--good); color: var(--good) }
