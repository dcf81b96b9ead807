.shot {
  position: absolute;
  inset: auto 0 0;
  width: min(100cqw, 100cqh * var(--ratio));
  aspect-ratio: var(--ratio);
  margin-inline: auto;
}

.cell { position: absolute; min-height: 0; padding: 0; border-radius: 8px; background: none }
.cell:hover { box-shadow: inset 0 0 0 2px rgb(255 255 255 / 0.55) }
.cell.chosen { box-shadow: inset 0 0 0 3px var(--chosen), 0 0 14px var(--chosen) }
.cell.vacant::after { content: "+"; position: absolute; inset: 0; display: grid; place-items: center; color: var(--chosen); font-size: 1.6rem }
.cell.lifted { background: rgb(16 10 30 / 0.7) }
.cell.target { background: rgb(127 233 224 / 0.3); box-shadow: inset 0 0 0 3px var(--chosen) }
.shot[inert] { opacity: 0 }

.cell.short::before {
  content: "✕";
  position: absolute;
  top: 6%;
  right: 5%;
  display: grid;
  place-items: center;
  width: clamp(1rem, 24%, 1.6rem);
  aspect-ratio: 1;
  border-radius: 50%;
  background: #d81e3a;
  box-shadow: 0 0 0 1.5px white;
  color: white;
  font-size: 0.75rem;
  line-height: 1;
}

#outline {
  position: absolute;
  border: 3px solid white;
  border-radius: 6px;
  box-shadow: 0 0 0 2px #120d1c, inset 0 0 0 2px #120d1c, 0 0 16px 4px rgb(255 255 255 / 0.6);
  pointer-events: none;
}

#outline p {
  position: absolute;
  bottom: calc(100% + 3px);
  left: 50%;
  translate: -50%;
  margin: 0;
  padding: 0.05rem 0.5rem;
  border-radius: 6px;
  background: #120d1c;
  font-size: 0.8rem;
  white-space: nowrap;
}
