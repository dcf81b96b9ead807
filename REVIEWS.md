# Reviews

## 2027-01-08, at aba75a1

**No bug found.** All of this was tried on the built site, in Chromium.

- **Whole games.** A random player played 36 games through the page's buttons: 1,260 nights, about 20,000 moves and 331 bookings, and 20 games reached the finale. A separate model checked the save, the box office and Undo after every move, and each night's forecasts, marks and report. It never differed. The model took the new lots and offers, and the cell that Hang chose, from the page.
- **Doing it twice.** Double clicks on Accept, Build, Open and Send to the end, double taps on Accept and Open, and Enter twice on Accept and Build. Each counted once.
- **Changing earlier work.** Undo across ticks, Mend and strips. Dragging to a full wall, along a cable of 35 by mouse and keyboard, and as a show opens. Binning from a sorted table of 300 spares. Escape, wherever the focus was left. Mute during a tune.
- **Saved work.** Reloads, the Back button, two tabs during a show, starting over during a show from either tab, full or blocked storage, and saves that were cut short or broke a rule.
- **Size.** With 2,400 stripped sets, the box ticked and six forecasts, no press took over 0.2 s. With 600 sets on the floor, the Bench tab opened in 0.4 s.
- **Looks.** The tower with faults, an outline and a still show, at 1160 and 360 px wide.

### For the owner to decide

README.md names these gaps, and each can cost a player something.

1. **A tab left open on an older version erases newer state, and neither tab says so.** With three stars and a booking paid for, one job in a tab from before bookings (c52bcaa) left no stars and no booking, and the deposit wasn't returned. One job in a tab from before "Mend each morning" (51bc4bc) cleared the box, on which a forecast may have counted. Is that acceptable when a new version goes out?
2. **A save that can't be read is replaced by the first move.** With a tower's save cut short by one character, the page says that it couldn't be read, and shows night 1. One tick of the box then saves the new game in its place, without asking. The old text stays in the browser's storage as `tower.unread`, but the page offers no way to get it. I saw this only with saves that I had damaged myself.

Two other gaps are as README.md says, and the owner has already accepted them. Of two offers accepted in two tabs at the same instant, one was dropped, and its deposit wasn't charged. A save edited to the largest night or cash gives "Something went wrong" on opening for the night.

### Noticed, and not a bug

- At 1160 × 620, the advice covers the "Night 7:" of the label over a full tower's outline. The offer's card says the same.

## 2027-01-08, a second review, at 4b478ef

**One bug found.** This looked where the first review didn't, on the built site in Chromium.

### Bug: after the browser restarts its graphics, signal faults vanish from the picture

- **Input.** In a new game, click the left set, and pull its signal stage. Both screens show static. Then have Chromium restart its graphics process, as it does after a crash or a reset of the graphics driver. I forced that with the DevTools command `Browser.crashGpuProcess`.
- **Right answer.** Once the canvas is back, both screens show static again. SPEC.md has "every weak component visible in the one giant picture", and README.md gives "static, here and downstream" for a dead or missing stage, and snow for a tired one.
- **What it did.** The canvas came back and went on moving, with no message, but both screens showed a clear picture. The bench still said "Out: flickers and is all static", and Tonight was still $3. Snow goes too: six Pops, with the second's stage tired and the fourth's dead, all looked flawless while the sign asked $3. The lamps stayed right, but they're green on the sets downstream.
- **How long.** It outlasted a show, a resize and starting over. Only a reload brought the static back. It happened in all three tries, with and without an accelerated canvas.

### What else was tried, and held

- **The workshop's words.** On 100 random walls, 4,508 comparisons with a separate model: each cell's label, the diagnosis and its culprit, nights left, the spares offered, the rings, the Cable list, the tabs' counts and the count of parts.
- **Drawing.** All four tapes on six shapes of wall, from empty to full, for 4,500 frames with the clock anywhere up to a year. Windows from 1 × 1 to 7680 × 600. The script's memory stayed level over 5,000 frames. A chosen tape stays through Mend, Undo and a show.
- **Thirteen window sizes,** from 320 × 568 to 3440 × 1300, with phones on their sides. Every control in every pane could be reached, and the page never scrolled sideways.
- **A second press that could land on another control.** Enter, twice or held down, on nine buttons. A double tap on the last Build, and a double click on the finale's button with a bid under it. Dragging with the right or middle button moves nothing.
- **Two things at once.** The finale arriving over the help, or over "Start a new game?". Starting over or clearing storage from another tab, with each pane open on a full tower.
- **Old saves.** Six nights played on each of three earlier builds (b940292, efff75e and 51bc4bc) opened unchanged.

### For the owner to decide

1. **A browser that's killed loses the last moves, and the page doesn't say so.** I played four shows in half a minute, to night 5 with $84, and killed Chromium. Killed 1 or 10 seconds later, it reopened on night 1 with $40. After 30 or 70 seconds, or closed normally, it lost nothing. README.md says that the game is saved after every move, and doesn't name this limit, which `stet doc PAGES.saving` puts at up to a minute. Is that acceptable?

### Noticed, and not a bug

- On a phone, the page doesn't scroll while a finger carries a set, so one that's far down the floor can't be dragged to the wall. Hang doesn't need the wall in view.
- On a phone, Open for the night takes the place of the last Build. A second tap about half a second later, too slow for a double tap, opens the show.
- At 896 × 414, a large phone on its side, the scaffold's cells shrink to 25 × 21 px while there's a warning. At 1280 × 650, a three-line report covers part of the tower's top row.
- With forced colors, the cells' borders hide most of the bulbs.
