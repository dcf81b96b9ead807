@import "stet/look";

@palette { color: #ffb347 }

.yard {
  --background: #151021;
  --card: #221a33;
  --popover: #261d39;
  --muted: #2d2442;
  --secondary: #2d2442;
  --accent: #382d52;
  --border: #382e4f;
  --foreground: #f6eee2;
  --muted-foreground: #b9aecb;
  --gold: #ffd073;
  --good: #5fe08b;
  --tired: #ffc233;
  --dead: #ff7580;
  --chosen: #7fe9e0;
  --font-heading: "Trebuchet MS", "DejaVu Sans", sans-serif;

  display: grid;
  grid-template: minmax(0, 1fr) / minmax(0, 1fr) 27rem;
  height: 100dvh;
  min-height: 32rem;
  background: var(--background);
  color: var(--foreground);
}

.roadside { display: grid; grid-template: auto minmax(0, 1fr) auto / minmax(0, 1fr) }

.top-bar { display: flex; flex-wrap: wrap; align-items: center; gap: 0.25rem 1rem; padding: 0.5rem 1rem }
.top-bar select { width: auto; height: 2rem; min-height: 0; padding-block: 0 }
.options { display: flex; margin-left: auto }
.top-bar p { margin: 0; white-space: nowrap }

.top-bar h1 {
  flex: 1 1 5rem;
  margin: 0;
  color: #ffd9e8;
  font-size: clamp(0.9rem, 1.5vw, 1.2rem);
  line-height: 1.1;
  font-style: italic;
  font-weight: 700;
  text-shadow: 0 0 4px #ff6fa8, 0 0 16px #ff3d8b;
}

#night { color: var(--muted-foreground) }
#cash b { color: var(--gold); font-size: 1.4rem }

.workshop { display: flex; flex-direction: column; min-height: 0; border-left: 1px solid var(--border); transition: opacity 0.5s }
.workshop[inert] { opacity: 0.35 }
.workshop :is(p, ul, h2, h3) { margin: 0 }
.workshop [role="tablist"] { flex: none; gap: 0; margin: 0 }
.workshop [role="tab"] { flex: 1 1 auto; gap: 0.2rem; height: 3.1rem; padding-inline: 0.15rem; font-size: 0.85rem }
.count { padding: 0 0.3rem; border-radius: 1rem; background: var(--accent); color: var(--gold); font-size: 0.75rem }
.tools { display: grid; grid-template-columns: auto 1fr auto; gap: 0.5rem; padding: 0.6rem 0.75rem; border-top: 1px solid var(--border) }
.tools label { display: flex; align-items: center; gap: 0.4rem; margin: 0; font-size: 0.85rem; line-height: 1.15 }
.tools input { flex: none; margin: 0 }
.pane { display: flex; flex: 1; flex-direction: column; gap: 0.6rem; margin: 0; padding: 0.75rem; overflow-y: auto }
.pane > * { flex: none }
.note { color: var(--muted-foreground); font-size: 0.85rem; line-height: 1.35 }

.tray { display: grid; grid-template-columns: minmax(0, 1fr); gap: 0.5rem; padding: 0.7rem; border-radius: 10px; background: var(--card) }
.tray ul { display: grid; gap: 0.3rem; padding: 0; list-style: none }
.tray li { margin: 0 }
.tray h2 { display: flex; flex-wrap: wrap; align-items: baseline; gap: 0 0.5rem; font-size: 1rem }
.tray h2 small { color: var(--muted-foreground); font: 0.78rem var(--font-sans) }

.set-row { display: flex; align-items: center; gap: 0.25rem; font-size: 0.88rem }
.set-row .name { flex: 1; margin-left: 0.25rem; text-align: left }

.is-good, .is-on_course { color: var(--good) }
.is-tired, .is-wears_out { color: var(--tired) }
.is-dead, .is-missing, .is-not_ready { color: var(--dead) }
.is-untested { color: var(--muted-foreground) }

/* On a narrow screen the workshop goes under the wall, and the whole page scrolls. */
@media (width < 56rem) {
  .yard { grid-template: auto 1fr / minmax(0, 1fr); height: auto; min-height: 100dvh }
  .roadside { grid-template-rows: auto min(100vw, 34rem) auto }
  .top-bar { column-gap: 0.5rem; padding-inline: 0.6rem; font-size: 0.85rem }
  .top-bar select { order: 1; width: 100% }
  .workshop { border-left: 0 }
  .tools { position: sticky; bottom: 0; z-index: 5; background: var(--background) }
}

/* Five tabs fit a phone only with their counts under their names. */
@media (width < 28rem) {
  .workshop [role="tab"] { flex-direction: column; justify-content: start; gap: 0; padding-block: 0.4rem 0 }
}

/* On the smallest phones, the tools keep to one row by losing their icons. */
@media (width < 23rem) {
  .tools svg { display: none }
  .tools button { padding-inline: 0.5rem }
}
