.thumbnail {
  flex: none;
  width: 1.75rem;
  height: 1.45rem;
  border: solid var(--shell);
  border-width: 3px 3px 5px;
  border-radius: 3px;
  background: radial-gradient(circle at 35% 30%, #5d7b86, #141c24 75%);
}

.model-regent { --shell: #96603a; border-width: 3px 7px 3px 3px }
.model-parlor { --shell: #7a4234; border-radius: 5px }
.model-comet { --shell: #d9542b; border-radius: 9px }
.model-pop { --shell: #d8ceb0; border-width: 3px 7px 3px 3px; border-radius: 7px }
.model-studio { --shell: #53556a }
.model-slate { --shell: #98a0ae; border-width: 3px 5px }

.socket-chip {
  display: inline-flex;
  flex: none;
  align-items: center;
  justify-content: space-between;
  width: 2.7rem;
  padding: 0.1rem 0.28rem;
  border-radius: 5px;
  background: color-mix(in srgb, currentColor 14%, transparent);
  font-size: 0.76rem;
  font-weight: 700;
}

.wanted { box-shadow: inset 0 0 0 1.5px currentColor }

.legend { display: flex; flex-wrap: wrap; gap: 0 0.6rem; color: var(--muted-foreground); font-size: 0.75rem }
.legend span { display: inline-flex; align-items: center; gap: 0.15rem }

.star-row { color: var(--gold); font-size: 1.2em; letter-spacing: 0.08em }
