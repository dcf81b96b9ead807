# Reviews

## 2027-01-08, at aba75a1

**No bug found.** All of this was tried on the built site, in Chromium.

- **Whole games.** A random player played 36 games through the page's buttons: 1,260 nights, about 20,000 moves and 331 bookings, and 20 games reached the finale. A separate model checked the save, the box office and Undo after every move, and each night's forecasts, marks and report. It never differed. The model took the new lots and offers, and the cell that Hang chose, from the page.
- **Doing it twice.** Double clicks on Accept, Build, Open and Send to the end, double taps on Accept and Open, and Enter twice on Accept and Build. Each counted once.
- **Changing earlier work.** Undo across ticks, Mend and strips. Dragging to a full wall, along a cable of 35 by mouse and keyboard, and as a show opens. Binning from a sorted table of 300 spares. Escape, wherever the focus was left. Mute during a tune.
- **Saved work.** Reloads, the Back button, two tabs during a show, starting over during a show from either tab, full or blocked storage, and saves that were cut short or broke a rule.
- **Size.** With 2,400 stripped sets, the box ticked and six forecasts, no press took over 0.2 s. With 600 sets on the floor, the Bench tab opened in 0.4 s.
- **Looks.** The tower with faults, an outline and a still show, at 1160 and 360 px wide.

### For the owner to decide

README.md names these gaps, and each can cost a player something.

1. **A tab left open on an older version erases newer state, and neither tab says so.** With three stars and a booking paid for, one job in a tab from before bookings (c52bcaa) left no stars and no booking, and the deposit wasn't returned. One job in a tab from before "Mend each morning" (51bc4bc) cleared the box, on which a forecast may have counted. Is that acceptable when a new version goes out?
2. **A save that can't be read is replaced by the first move.** With a tower's save cut short by one character, the page says that it couldn't be read, and shows night 1. One tick of the box then saves the new game in its place, without asking. The old text stays in the browser's storage as `tower.unread`, but the page offers no way to get it. I saw this only with saves that I had damaged myself.

Two other gaps are as README.md says, and the owner has already accepted them. Of two offers accepted in two tabs at the same instant, one was dropped, and its deposit wasn't charged. A save edited to the largest night or cash gives "Something went wrong" on opening for the night.

### Noticed, and not a bug

- At 1160 × 620, the advice covers the "Night 7:" of the label over a full tower's outline. The offer's card says the same.
