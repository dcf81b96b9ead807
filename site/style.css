@import "stet/look";

@palette { color: #ffb347 }

.yard {
  --background: #151021;
  --card: #221a33;
  --popover: #261d39;
  --muted: #2d2442;
  --secondary: #2d2442;
  --accent: #382d52;
  --border: #382e4f;
  --foreground: #f6eee2;
  --muted-foreground: #b9aecb;
  --gold: #ffd073;
  --good: #5fe08b;
  --tired: #ffc233;
  --dead: #ff7580;
  --chosen: #7fe9e0;
  --font-heading: "Trebuchet MS", "DejaVu Sans", sans-serif;

  display: grid;
  height: 100dvh;
  min-height: 32rem;
  background: var(--background);
  color: var(--foreground);
}

.roadside { display: grid; grid-template: auto minmax(0, 1fr) auto / minmax(0, 1fr) }

.top-bar { display: flex; flex-wrap: wrap; align-items: center; gap: 0.25rem 1rem; padding: 0.5rem 1rem }
.top-bar p { margin: 0; white-space: nowrap }

.top-bar h1 {
  flex: 1 0 auto;
  margin: 0;
  color: #ffd9e8;
  font-size: 1.2rem;
  font-style: italic;
  font-weight: 700;
  text-shadow: 0 0 4px #ff6fa8, 0 0 16px #ff3d8b;
}

#night { color: var(--muted-foreground) }
#cash b { color: var(--gold); font-size: 1.4rem }
