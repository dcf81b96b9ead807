# The Television Tower

A game for the browser. You have two flickering televisions beside a desert highway, and a tip jar. Grow them into a tower of 35 salvaged sets that share one animated picture, in which every weak part shows.

    stet run --watch    # serves it at http://127.0.0.1:8080
    stet test           # needs Node 22.15 or later, and Chromium
    stet test --scripts # also crashes and kills a real Chromium, and needs Python 3
    stet release        # writes the site to site/dist

It's written in Stet, whose pages are experimental. It has only been tried in Chromium.

## How to play

1. **Auction.** Place one sealed bid on any of the morning's three lots.
2. **Bench.** Strip some sets to mend others, and hang them. Click a set to open it, or drag it to another cell.
3. **Cable.** One cable runs through every set. Put the good signal stages first, then the tired ones, and then the dead.
4. **Open for the night.** Cars pay for the screens inside the string of bulbs, and then the parts on the wall wear.
5. **Build** a bigger frame, which brings more cars, larger lots and a new tape.
6. **Bookings.** From night 3, promise a party a block of screens for a later night, and earn stars.

A game takes about twenty nights, and is saved in the browser after every move. Undo goes back as far as the last bid, booking, new frame or show, but not past a reload or a move in another tab. The morning's report doesn't survive a reload either.

If the browser is killed, any move made five seconds or more before is there when it's reopened, and so is starting over. The last five seconds may be lost. The game comes back from a backup a moment after the page opens, and replaces the older one that's shown until then, along with any move made on it. If a backup can't be written, the page says so.

The finale is shown on the morning after the tower is first lit, and again if the page is reloaded before the next show.

| Part | Fits | Tired, from 60% worn | Dead or missing |
|-|-|-|-|
| Power supply | its make | flickers | won't turn on |
| Picture tube | its model | goes green | has no picture |
| Sweep coil | its make | rolls | shows one line |
| Signal stage | its make | snow, here and downstream | static, here and downstream |

The brief doesn't say what a *working* screen is. Here it has no dead or missing part, and its signal has come through no dead stage and at most one tired one, counting its own. So a tired part is worth keeping, but costs the $1 tip that each flawless screen earns.

The Cable tab draws the cable thinly over the wall, and marks each set whose own signal stage is tired, dead or missing. The sets that it spoils aren't marked.

The advice and the morning's report are always below the wall, so they never cover a cell or an outline's label. In a wide window they lie over the road, and a long report can dim the tip jar and the scrap bin.

With reduced motion, nothing on the canvas moves by itself. A tired coil then shows as a black bar across its screen, and a tired power supply as a dim screen with a dark band. A show is one still scene: the sky is dark, every car is parked with its fare or "Boo!" over it, as is any bus, and fireworks hang in the sky if the whole frame is lit. The setting takes effect at once, and never changes a show's length, its sound, or what it earns or wears.

While Mute is on, the game starts no sound, and turning it on cuts short a tune that has begun.

### The advice

The advice gives the first of these that applies: Mend the wall, move a set down the cable, build, see to the sets on the floor, bid, and open for the night.

- It passes over a Mend or a cable move that would take a booking off course. If mending a set on the floor would, by using a spare that a morning's mending needs, it says to hang the sets and not to mend them. The buttons work all the same.
- With a full frame, it mentions the floor only if a set there has a part that the wall needs, which is one that the bench rings. It names the first such set, and says to strip it.
- In place of "Open for the night", it names the earliest booking that isn't on course. If there's none, and no screen works, it says so, and that a show still earns $3 in tips.

With "Mend each morning" ticked, a booking on course and a cell free, the advice runs a forecast for each set on the floor that could be mended. With five bookings, a press then took under 0.1 s with 10 such sets, 0.2 s with 40, and 4 s with 600.

### Mending each morning

While "Mend each morning" is ticked, each show ends, after its takings and its wear, with just what one press of Mend the wall would do.

- The box is clear in a new game and in a save from before it, and is saved with the game. Ticking or clearing it is free, moves no part, and can be undone like any job.
- The show still draws, and is paid for, the wall as it opened. Undo can't take the mending back, and a reload during the show neither skips nor repeats it.
- The morning's report adds how many spares were fitted, if there were any. It still counts the parts that grew tired or died, even those that were then replaced.

The ticket doesn't mention bookings, whose forecast must still come true for a player who only opens each night. So while the box is ticked:
- The forecast, the outline and its causes count on each morning's mending, from the spares that are in the drawers now. A wall that wouldn't do tonight can then be "On course" for a later night.
- A cause names a socket as it will be on the night, whichever part is in it by then.

### Bookings and stars

From night 3, even after the finale, each morning brings two offers, which last until the next show. Each names a party, a night two to four ahead, and a block, width by height, that fits the frame.

| Party | Every screen in the block must be | Fee per screen |
|-|-|-|
| Coach party | working | $4 |
| Film crew | flawless | $6 |
| Collectors' club | working, and of the make that it names | $10 |

- **Accepting** costs a deposit of half the fee, and can't be canceled. It's refused if cash is short or that night is booked.
- **A booking is kept** if such a block, not turned, is anywhere on the wall as its show opens. The show then pays the fee and the deposit, and earns a star. A miss loses the deposit and two stars.
- **Stars** begin at 0, and stay between 0 and 5. Each brings one more car, from the night after it's earned.
- **The forecast** says how an offer or a booking would go if you only opened each night: "On course", "Wears out first" if the wall would do tonight but not then, or else "Not ready".
- **Choosing one** outlines the block with the fewest cells that would fall short on its night, and on a tie the lowest and then the leftmost. It marks those cells, and lists why.
- A save from before bookings opens with no stars, and gets offers from its next morning.

The ticket left these open:
- A morning's two offers are from different parties, but may be for the same night, or for one that's booked. If an offer's night is booked and cash is short too, the reason shown is the night.
- The outline stays while you work in the other tabs, and when its offer is accepted. Choosing it again or pressing Escape clears it, though Escape first closes an open set.
- Each cause is listed once, however many cells it spoils. A set of the wrong make has its bad parts listed too.
- A working screen can bear one tired signal stage, so for a coach party or a club, a tired stage is blamed only if the signal also passes through another tired one.

## The rules, and what's proved

These are proved, unless the code stops with an error. All but the last four are about the code in site/src/rules.

A *job* is fitting, pulling, binning or keeping a part, or stripping, hanging, taking down or recabling a set. A *move* is a job, Mend, a change of "Mend each morning", Undo, a bid, accepting an offer, building a frame or a show.

**Every part is in exactly one set, drawer or scrap bin, and keeps its wear when it's moved** (stock.stet, wall.stet, mending.stet, game.stet).
- A part in a set fits it, as the table above says, and has its socket to itself. That set hasn't been stripped.
- No move loses a part. Only a won lot brings new ones, and only a show changes their wear.
- A won lot delivers just the sets that it lists, each part with its listed wear. A bid leaves the wall, the other lots and the parts that you had as they were.
- A job that can be done is done, and one that can't changes nothing. It moves only the parts and sets that it names, and whatever was in the socket or cell that it fills. The other sets keep their cells and their order on the cable. No live part is binned unasked.
- Mend never turns a good socket tired or dead, or a tired one dead, and touches no set that it wasn't asked to mend. It bins no live part, and takes none out of the bin. That it fits any spare at all, by the button or in the morning, is only tested.
- A show wears the live parts on the wall at their make's rate, and no others. A good part never dies without being tired first.

**A signal fault affects only its own set and those downstream** (screens.stet).
- Whatever happens to one signal stage, every screen before it is exactly as it was.
- A tired stage puts snow on its own screen and every later one, and a dead one puts them all out. Nothing else makes snow.

**Admission is based on the largest unbroken rectangle of working screens** (screens.stet, stretch.stet, takings.stet, game.stet).
- On a cable of any length, a screen counts as working exactly when it meets the definition above.
- Every cell of the rectangle that's charged for has a working screen, and no such rectangle is larger.
- A show adds exactly that area times the cars, plus the tips and any kept booking's payment, to your cash. The cars are the frame's, and one for each star. The tips are $3, and $1 for each screen that has four good parts and only good stages before it.
- Getting another screen to work never lowers the admission.

**Money and progress** (game.stet, moves.stet).
- Cash is never negative. Only a show adds to it, and every show earns something.
- A lot takes one bid, and is paid for only if it's won. A sure bid always wins.
- The next frame is built whenever it's asked for and can be paid for. That costs exactly its price, and moves no set or part.
- A job, Mend or a change of "Mend each morning" can be undone exactly. That the Undo button goes back to the right moment is only tested.
- Undo can never change your cash, the sets and parts that you've bought or their wear, the lots, the offers, the bookings, the stars, the frame or the night.
- The game is finished by the first show with all 35 screens working, and stays finished.

**With "Mend each morning" ticked, the morning is just as if you'd pressed Mend the wall first thing** (game.stet, moves.stet).
- A show with the box ticked ends just like one with it clear, followed by Mend for every set on the wall. That covers each part's place and wear, the cash and the stars.
- With the box clear, a show moves no part. That the rest of the game plays as it did before there was a box is only tested, by the five scripted games below.
- Ticking or clearing it changes nothing else. It's clear in a new game, and no move but that one or Undo changes it.

**A booking is settled exactly once, by the show of its night, and pays exactly when the wall has what it asked for** (bookings.stet, offers.stet, game.stet, moves.stet).
- Every show but the first is followed by a morning with two offers. Each is then two to four nights ahead, and fits the frame.
- An offer is accepted unless its night is booked or cash is short of half its fee. That costs exactly half the fee, and a refusal changes nothing.
- Only accepting makes a booking, and only its own night's show ends it. No two share a night.
- That show adds the fee and the deposit exactly when a block of that width and height, anywhere on the wall, has the screens that the party asked for, before the night's wear.
- A kept booking earns a star and a missed one loses two, within 0 and 5. No other move changes the stars.
- A new game has no bookings or stars, so a player who accepts nothing gets just the frame's cars and the tips. The lots follow from the seed, the night and the frame alone.

**If you only open each night, a booking is kept exactly when its forecast was "On course"** (forecast.stet, shortfall.stet).
- That holds whether "Mend each morning" is ticked or clear, if it's left as it is.
- Accepting changes no forecast. It's "Wears out first" exactly when the wall has the block now and won't then.
- The outline's block has the fewest cells that would fall short, with ties settled as above. Just those cells are marked, so no marks means "On course". The list of causes is only tested.

**The advice never chooses a cable move or a Mend that takes a booking off course** (advice.stet). That covers Mend the wall, and mending any one set on the floor. Stripping a set isn't covered.
- It says to open for the night only if every booking is on course. A booking that it names is the earliest that isn't.
- It says to hang only with a set on the floor and a frame that isn't full, and that cars pay only if a screen works. It says that none works only if that's so.
- That it chooses a helpful step at all, that a set to strip has a part that the wall needs, and that its words match its choice, is only tested.

**The page saves only the outcome of a move, or a new game** (app.stet). This covers every control, and rests on Stet's experimental model of a page.
- Only five small functions write to the browser's storage. They save a move, a new game, a game that's come back from the backup, the backup itself, and Mute.
- Only a game that's been saved is backed up. That every move is, and that the backup comes back just when a kill has lost something, is only tested.
- Starting over comes only after you've agreed to it. You get a new game unasked on a first visit, or if your save can't be read, and those two cases are only tested.

**No tune is begun while Mute is on** (sound.stet, app.stet). Only one function asks the speaker for a tune, and it never does so while Mute is on. No file but sound.stet may use the browser's audio. That sound.stet plays nothing but those tunes was only checked by hand. That a tune is asked for at all, or cut short, is only tested.

**A car shows no fare but the admission** (paint/scene.stet, paint/visitors.stet). Over a car, a show writes only the admission, as in "+$6", or "Boo!" if that's nothing. Over a bus, it writes only the fee plus the deposit, or "Boo!" if the booking is missed. That these are tonight's figures, and that each can be seen, is only tested.

## Where the proofs stop

- The insides of the five functions that save are only tested. So it's only tested that a move isn't saved over another tab's. The browser has no lock, so if two tabs save at nearly the same moment, one move is dropped, and both go on from the other. In Chromium that happens at gaps of up to about 50 ms.
- No claim says what the page draws, apart from a fare's words. Nor does one say which move a button asks for, such as that Mend the wall asks for every set on the wall.
- Two things are checked as the page runs. Undo is refused if its game differs in more than where things are and the box, and a save that breaks a rule about places, cells, cash, bookings or stars is refused when it's read. A save that's been edited within those rules is accepted, even if its night or cash is so large that no show can be added to it.
- If a save can't be read, the page says so and shows a new game, and your first move saves that in its place. The old text stays in the browser's storage as `tower.unread`, but the page can't bring it back.
- The backup is read only as the page opens. If the browser won't give it up then, the page goes on from the save that it has.
- The claims take the prices, the wear rates and the frames' sizes and cars from the code's own tables.
- A tab that's still running a version from before bookings drops the offers, bookings and stars when it saves. One from before "Mend each morning" doesn't mend, and clears the box when it saves.

## What's only tested

- What's in the lots, their prices, and the odds of a low or fair bid.
- Which parties and sizes are offered. Accepting blindly, the scripted player keeps from a third to two thirds of its bookings over 20 games, whether it accepts before or after it buys. It keeps nearly every coach party on the larger frames, and far fewer of the others.
- That five scripted games with no bookings end just as they did before there were any, and that a save from then opens unchanged.
- The causes of a shortfall. On generated walls, renewing the blamed parts leaves only empty cells and wrong makes, and no good part is blamed.
- Which spare Mend chooses. On generated walls, it leaves no spare that would help, and never lowers the takings.
- The "Mend each morning" box on the page: by mouse, keyboard and finger, in an old save and across two tabs. That the show draws the wall as it opened, and that a reload during it mends once.
- The advice. On generated cables, following it never worsens a screen, and with no bookings ends at the best order. On 2,000 small walls with bookings, following its words loses none of them.
- Which cell Hang chooses, how far back Undo reaches, the box office's warning, the morning's report with its count of spares, and the finale's dialog.
- That the tower can outgrow its wear. A simple scripted player finishes each of 20 games in 14 to 42 nights.
- The pixels of each fault on all four tapes, and that the flicker and the roll move on each.
- That the notices keep clear of the wall, in 28 sizes of window on every frame, and leave the tower its size on a laptop.
- That every pixel of a still scene comes back after Chromium restarts its graphics, on all four tapes, and that snow and static do on a moving one.
- That three shows, and starting over, outlast a real Chromium's being killed. Each other kind of move is tried with a simulated kill. No test cuts the power.
- That nothing moves with reduced motion, by day or during a show, on a grid of the canvas's pixels. A still show's sky, cars, fares, fireworks and lack of coins are read back on all four frames.
- That each car and bus has room for its fare, on every frame and with any stars. Thirteen cars and a bus, the sign's stars and the Cable tab's marks are read back from the canvas.
- That the motion setting takes effect at once, and doesn't change a show's length, its tune, or what it earns or wears.
- Which tune each move asks a fake speaker for, and that Mute stops them, after a reload and from another tab too.
- The page: its figures and lists, a booking's outline and marks, what each control saves, dragging with a mouse or a finger, Undo, two tabs, full storage, the buttons' tooltips by keyboard, and a phone's width. The finger is Chromium's simulated one.

No test hears the real speaker. Its notes, and that Mute cuts them short, were checked by hand in Chromium, by watching the browser's audio calls. The scenery, most of the show's animation and what the tapes depict were only looked at.

## The code

In site/src, rules/ has no vars or views, paint/ draws the canvas, and workshop/ is the side panel. rules/moves.stet lists every move, and play.stet holds the saved game and makes them. backup.stet keeps a copy of it in a file. That's in place of storage's `:unsent` area, which a tab on an older version wouldn't share, and which doesn't say when it's done putting a game back.

The page uses Stet's look, icons, tabs, dialog, tooltips, extra/data_table, extra/undo, and extra/sortable with its dragging. It leaves out these:
- toasts, since the morning's report should stay until the next show.
- shortcuts, since its one key is Escape.
- menus, since a plain select is enough for four tapes.
- extra/data_table for the bookings, since each is a card that opens to list its causes, and there are at most seven.
- extra/zoomable and extra/panes, since the whole wall always fits its canvas, and the workshop needs just one width.
