.shot {
  position: absolute;
  inset: auto 0 0;
  width: min(100cqw, 100cqh * var(--ratio));
  aspect-ratio: var(--ratio);
  margin-inline: auto;
}

.cell { position: absolute; min-height: 0; padding: 0; border-radius: 8px; background: none }
