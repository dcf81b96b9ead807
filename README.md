# The Television Tower

A game for the browser. You have two flickering televisions beside a desert highway, and a tip jar. Grow them into a tower of 35 salvaged sets that share one animated picture, in which every weak part shows.

    stet run --watch    # serves it at http://127.0.0.1:8080
    stet test           # needs Node 22.15 or later, and Chromium
    stet release        # writes the site to site/dist

It's written in Stet, whose pages are experimental. It has only been tried in Chromium.

## How to play

1. **Auction.** Place one sealed bid on any of the morning's three lots.
2. **Bench.** Strip some sets to mend others, and hang them. Click a set to open it, or drag it to another cell.
3. **Cable.** One cable runs through every set. Move the weak signal stages to its end.
4. **Open for the night.** Cars pay for the screens inside the string of bulbs, and then the parts on the wall wear.
5. **Build** a bigger frame, which brings more cars, larger lots and a new tape.

A game takes about twenty nights, and is saved in the browser after every move. Undo goes back as far as the last bid, new frame or show.

| Part | Fits | Tired, from 60% worn | Dead or missing |
|-|-|-|-|
| Power supply | its make | flickers | won't turn on |
| Picture tube | its model | goes green | has no picture |
| Sweep coil | its make | rolls | shows one line |
| Signal stage | its make | snow, here and downstream | static, here and downstream |

The brief doesn't say what a *working* screen is. Here it has no dead or missing part, and its signal has come through no dead stage and at most one tired one, counting its own. So a tired part is worth keeping, but costs the $1 tip that each flawless screen earns.

## The rules, and what's proved

These are proved of the code in site/src/rules, for every call that returns.

**Every part is in exactly one set, drawer or scrap bin, and keeps its wear when it's moved** (stock.stet, game.stet).
- A part in a set fits it and has its socket to itself, and that set hasn't been stripped.
- No job in the yard, and no new frame, makes a part, loses one or changes its wear. A bid leaves the parts that you had as they were.
- A show wears the live parts on the wall, and no others. A good part never dies without being tired first.

**A signal fault affects only its own set and those downstream** (screens.stet).
- Whatever happens to one signal stage, every screen before it is exactly as it was.
- A tired stage puts snow on its own screen and every later one, and a dead one puts them all out. Nothing else makes snow.

**Admission is based on the largest unbroken rectangle of working screens** (stretch.stet, takings.stet, game.stet).
- Every cell of the rectangle that's charged for has a working screen, and no such rectangle is larger. A screen with a dead or missing part never counts as working, and a flawless one always does.
- A show adds exactly that area times the cars, plus the tips, to your cash.
- Getting another screen to work never lowers the admission.

It's also proved that cash is never negative, that every show earns something, and that a lot takes one bid and is paid for only if it's won.

## What's only tested

- Which models a part fits, that it takes two tired stages to lose the picture, and the size of the tips.
- What's in the lots, their prices, and the odds of a low or fair bid.
- What Mend and Hang choose, the advice, the morning's report and the finale.
- That the tower can outgrow its wear. A simple scripted player finishes each of 20 games in 14 to 42 nights.
- The page: its figures and lists, the pixels of each fault, dragging with a mouse, Undo, saving, two tabs, reduced motion and a phone's width.

The sound and dragging by touch aren't tested. The scenery, the show's animation and the last two tapes were only looked at.

## The code

In site/src, rules/ has no vars or views, paint/ draws the canvas, and workshop/ is the side panel. play.stet holds the saved game, and makes every move.

The page uses Stet's look, icons, tabs, dialog, tooltips, extra/data_table, extra/undo, and extra/sortable with its dragging. It leaves out these:
- toasts, since the morning's report should stay until the next show.
- shortcuts, since its one key is Escape.
- menus, since a plain select is enough for four tapes.
- extra/zoomable and extra/panes, since the whole wall always fits its canvas, and the workshop needs just one width.
