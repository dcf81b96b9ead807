.shot {
  position: absolute;
  inset: auto 0 0;
  width: min(100cqw, 100cqh * var(--ratio));
  aspect-ratio: var(--ratio);
  margin-inline: auto;
}

.cell { position: absolute; min-height: 0; padding: 0; border-radius: 8px; background: none }
.cell:hover { box-shadow: inset 0 0 0 2px rgb(255 255 255 / 0.55) }
.cell.chosen { box-shadow: inset 0 0 0 3px var(--chosen), 0 0 14px var(--chosen) }
.cell.vacant::after { content: "+"; position: absolute; inset: 0; display: grid; place-items: center; color: var(--chosen); font-size: 1.6rem }
.cell.lifted { background: rgb(16 10 30 / 0.7) }
.cell.target { background: rgb(127 233 224 / 0.3); box-shadow: inset 0 0 0 3px var(--chosen) }
.shot[inert] { opacity: 0 }
