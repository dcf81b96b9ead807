# The Television Tower

This is a game for the browser. You have two flickering televisions beside a desert highway, and a tip jar. You buy junk sets, strip some to mend others, and grow a tower of 35 that share one animated picture, in which every weak part shows. A game takes about twenty nights.

## Starting it

The game is written in Stet, whose pages are experimental, and it has only been tried in Chromium. You need Stet, and Node 22.15 or later. Run this at the top of the project, and open http://127.0.0.1:8080.

    stet run --watch

## A first day

You begin on night 1 with $40. The bar under the wall says that tonight will take $11, since four cars will pay $2 each to see your two screens, and you'll get $3 in tips.

1. In the Auction tab, press **Sure** under the barn find. The lots differ from game to game, but this bid always wins. It puts two sets on the floor, in the Bench tab.
2. Click the left set on the wall to open it. The bench says "Working, but flickers.", because its power supply is tired.
3. Press **Pull** beside its signal stage. One cable runs through both sets, so both turn to static, and Tonight falls to $3.
4. Press **Undo**, and Tonight is $11 again.
5. Press **Open for the night**. After the show, the report says "Night 1 took $11. Nothing wore out."

From then on, strip the worst sets for spares, mend the others, and hang them or drag them into a solid block. In the Cable tab, put the good signal stages first, then the tired, and then the dead. Build a bigger frame when yours is full, and from night 3, take bookings to earn stars. The advice under the wall always gives a next step.

## What's proved, and what's only tested

Stet proves that no part is ever lost or copied, that a signal fault reaches only the sets downstream, and that you're paid for the largest rectangle of working screens. It also proves the sums of money, the settling of bookings and their forecasts. Each subject below says exactly which of its rules are proved, and which are only tested.

- A proof holds unless the code stops with an error. It takes the prices, the wear rates and the frames' sizes and cars from the code's own tables.
- The proofs about saving, sound and fares also rest on Stet's experimental model of a page.
- Apart from a fare's words, what the page shows is only tested. So is which move each control asks for, by mouse, keyboard or Chromium's simulated finger.
- The scenery, most of the show's animation and what the tapes depict were only looked at.

## The rules

A *job* is fitting, pulling, binning or keeping a part, or stripping, hanging, taking down or recabling a set. A *move* is a job, Mend, a change of "Mend each morning", Undo, a bid, accepting an offer, building a frame or a show.

### Parts and sets

| Part | Fits | Tired, from 60% worn | Dead or missing |
|-|-|-|-|
| Power supply | its make | flickers | won't turn on |
| Picture tube | its model | goes green | has no picture |
| Sweep coil | its make | rolls | shows one line |
| Signal stage | its make | snow, here and downstream | static, here and downstream |

These are proved:
- Every part is in exactly one set, drawer or scrap bin. A part in a set fits it and has its socket to itself, and that set hasn't been stripped.
- No move loses a part. Only a won lot brings new ones, and only a show changes their wear.
- A show wears the live parts on the wall at their make's rate, and no others. A good part never dies without being tired first.
- A job that can be done is done, and one that can't changes nothing. It moves only the parts and sets that it names, and whatever was in the socket or cell that it fills. The other sets keep their cells and their order on the cable, and no live part is binned unasked.

Which cell Hang chooses is only tested.

### Screens and the cable

A screen is *working* if it has no dead or missing part, and its signal has come through no dead stage and at most one tired one, counting its own. It's *flawless* if it has four good parts, and only good stages before it.

These are proved:
- On a cable of any length, a screen counts as working or flawless exactly when it meets those definitions.
- Whatever happens to one signal stage, every screen before it is exactly as it was.
- A tired stage puts snow on its own screen and every later one, and a dead one puts them all out. Nothing else makes snow.

The Cable tab draws the cable thinly over the wall, and marks each set whose own signal stage is tired, dead or missing, but not the sets that it spoils. That's only tested.

### Money and progress

These are proved:
- The admission is $1 for each screen in the largest unbroken rectangle of working screens. Getting another screen to work never lowers it.
- A show pays exactly the admission times the cars, plus the tips and any kept booking's payment. The cars are the frame's, and one for each star. The tips are $3, and $1 for each flawless screen.
- Cash is never negative. Only a show adds to it, and every show earns something.
- A morning's lots follow from the game's seed, the night and the frame alone. A lot takes one sealed bid, and is paid for only if it's won. A sure bid always wins.
- A won lot delivers just the sets that it lists, each part with its listed wear. A bid leaves the wall, the other lots and the parts that you had as they were.
- The next frame is built whenever it's asked for and can be paid for. That costs exactly its price, brings more cars, and moves no set or part.
- The game is finished by the first show with all 35 screens working, and stays finished.

These are only tested:
- Each morning has three lots. Their contents, their prices and the odds of a low or fair bid aren't proved.
- A bigger frame brings larger lots and a new tape, and a string of bulbs marks the rectangle that's paid for.
- The finale is shown on the morning after the tower is first lit, and again if the page is reloaded before the next show.
- The tower can outgrow its wear. A simple scripted player finishes each of 20 games in 14 to 42 nights, and five of those games are checked against recorded figures.

### Mending

Mend fits spares in place of tired, dead and missing parts. These are proved:
- Mend never turns a good socket tired or dead, or a tired one dead, and touches no set that it wasn't asked to mend. It bins no live part, and takes none out of the bin.
- While "Mend each morning" is ticked, a show ends, after its takings and its wear, with just what Mend would do for every set on the wall. While it's clear, a show moves no part.
- The box is clear in a new game. Ticking or clearing it changes nothing else, and no other move but Undo changes it.

These are only tested:
- Mend fits the least worn spares, leaves none that would help, and never lowers the takings. The proofs don't say that it fits any spare at all, or that Mend the wall asks for every set on the wall.
- The show draws the wall as it opened, before the mending.
- The morning's report says how many spares were fitted, if there were any. It counts the parts that grew tired or died, even those that were then replaced.

### Undo

These are proved:
- A job, Mend or a change of "Mend each morning" can be undone exactly.
- Undo can never change your cash, the sets and parts that you've bought or their wear, the lots, the offers, the bookings, the stars, the frame or the night. That holds because it's checked on every press.

How far back Undo goes is only tested. It goes as far as the last bid, booking, new frame or show, so it can't take back a morning's mending. It doesn't go past a reload, or a move in another tab.

### Bookings and stars

| Party | Every screen in the block must be | Fee per screen |
|-|-|-|
| Coach party | working | $4 |
| Film crew | flawless | $6 |
| Collectors' club | working, and of the make that it names | $10 |

These are proved:
- A new game has no bookings or stars. From night 3, even after the finale, each morning brings two offers, which last until the next show. Each names a party, a night two to four ahead, and a block, width by height, that fits the frame.
- Accepting costs a deposit of exactly half the fee. It's refused if that night is booked or cash is short, and if both are so, the reason is the night. A refusal changes nothing.
- Only accepting makes a booking, and only its own night's show ends it, so it can't be canceled.
- A booking is kept exactly when such a block, not turned, is anywhere on the wall as its show opens. The show then pays the fee and the deposit, and earns a star. A miss loses the deposit and two stars.
- Stars stay between 0 and 5, and nothing else changes them. A star brings its car from the night after it's earned.

These are only tested:
- A morning's two offers are from different parties, but may be for the same night, or for one that's booked.
- The parties and sizes vary. Accepting blindly, the scripted player keeps from a third to two thirds of its bookings. It keeps nearly every coach party on the larger frames, and far fewer of the others.
- The box office warns you if tonight's booking would be missed.

### Forecasts

Each offer and booking has a forecast, and choosing one outlines a block on the wall. While "Mend each morning" is ticked, both count on each morning's mending, from the spares that are in the drawers now. So a wall that wouldn't do tonight can be on course for a later night.

These are proved:
- If you only open each night, and leave the box as it is, a booking is kept exactly when its forecast was "On course". Otherwise the forecast is "Wears out first" if the wall would do tonight, and "Not ready" if it wouldn't. Accepting changes no forecast.
- The outlined block has the fewest cells that would fall short on its night, and on a tie is the lowest and then the leftmost. Just those cells are marked, so no marks means "On course".

These are only tested:
- The causes are listed, each once, however many cells it spoils. A cause names a socket as it will be on the night, whichever part is in it by then. A set of the wrong make has its bad parts listed too.
- No good part is blamed, and renewing those that are leaves only empty cells and wrong makes. For a coach party or a club, a tired stage is blamed only if the signal also passes through another tired one.
- The outline stays while you work in the other tabs, and when its offer is accepted. Choosing it again or pressing Escape clears it, though Escape first closes an open set.

### The advice

The advice gives the first of these that applies: Mend the wall, move a set down the cable, build, see to the sets on the floor, bid, and open for the night. The buttons work whatever it says.

These are proved of its choice:
- It passes over a Mend or a cable move that would take a booking off course. If mending any one set on the floor would do that, it doesn't say to mend those sets. Stripping a set isn't checked against the bookings.
- It says to open for the night only if every booking is on course. A booking that it names is the earliest that isn't.
- It says to hang only with a set on the floor and a frame that isn't full. It says that cars pay only if a screen works, and that none works only if that's so.

These are only tested:
- It chooses a helpful step, and its words match its choice. Following it never worsens a screen on the cable, and with no bookings ends at the best order.
- If mending a set on the floor would use a spare that a booking counts on, it says just to hang the sets.
- With a full frame, it mentions the floor only if a set there has a part that the wall needs, which is one that the bench rings. It names the first such set, and says to strip it.
- In place of opening, it names a booking that's off course. If there's none, and no screen works, it says that a show still earns the tips.

With "Mend each morning" ticked, a booking on course and a cell free, the advice runs a forecast for each set on the floor that could be mended. With hundreds of those, a press can take seconds.

### Saving

These are proved, for every control:
- The page saves only the outcome of a move, a new game, or a game that's come back from the backup. Only a game that's been saved is backed up.
- Only four small functions write to the browser's storage. Two save the game, one backs it up, and one saves Mute.
- A new game is saved only if you've agreed to start over, or the page has found that nothing is saved.

The insides of those four functions aren't proved, so these are only tested:
- The game is saved in the browser after every move, and a reload during a show neither skips nor repeats it, or its mending. The morning's report doesn't survive a reload.
- A move isn't saved over another tab's. If storage is full, play goes on, and is saved once there's room.
- If the browser is killed, any move made five seconds or more before is there when it's reopened, and so is starting over. The game comes back from a backup a moment after the page opens, and replaces the older one that's shown until then, along with any move made on it. No test cuts the power.
- If a backup can't be written, the page says so.
- A save from an older version opens unchanged. If that version had no bookings, the game has no stars, and gets offers from its next morning. If it had no "Mend each morning", the box is clear.
- A save that breaks a rule about places, cells, cash, bookings or stars can't be read. The page then says so, and shows a new game.

Saving has these limits:
- A kill may lose the last five seconds. The backup is read only as the page opens, and if the browser won't give it up then, the page goes on from the save that it has.
- If two tabs save within about 50 ms of each other, one move is dropped, and both go on from the other.
- Your first move replaces a save that can't be read, without asking. The old text stays in the browser's storage as `tower.unread`, but the page can't bring it back.
- A save that's been edited within the rules is accepted, even if its night or cash is so large that no show can be added to it.
- A tab that's still running a version with no bookings drops the offers, bookings and stars when it saves, and returns no deposit. One with no "Mend each morning" doesn't mend, and clears the box when it saves. Neither tab says so.

### The picture and the page

It's proved that a show writes only the admission over a car, as in "+$6", or "Boo!" if that's nothing. Over a bus, it writes only the fee plus the deposit, or "Boo!" if the booking is missed.

These are only tested:
- Those fares are tonight's, and each car and bus has room for its own. The sign shows your stars.
- Each fault shows on all four tapes, and the picture comes back after Chromium restarts its graphics.
- With reduced motion, nothing on the canvas moves by itself. A tired coil shows as a black bar across its screen, and a tired power supply as a dim screen with a dark band. A show is one still scene: the sky is dark, no coins fly, every car and bus is parked under its fare, and fireworks hang in the sky if the whole frame is lit.
- That setting takes effect at once, and never changes a show's length, its sound, or what it earns or wears.
- The advice and the morning's report are always below the wall, so they never cover a cell or an outline's label. In a wide window they lie over the road, and leave the tower its size on a laptop.
- The page fits a phone's width, and the keyboard can reach the buttons' tooltips.

The page has these limits:
- In a wide window, a long report can dim the tip jar and the scrap bin.
- On a phone, the page doesn't scroll while a finger carries a set, so one that's far down the floor can't be dragged to the wall. Hang still works.
- On a phone, Open for the night takes the place of the last Build, so a second tap that's too slow for a double tap opens the show.
- On a large phone that's on its side, the bigger frames' cells are small, and smaller still while the box office has a warning.
- With forced colors, the cells' borders hide most of the bulbs.

### Sound

It's proved that no tune is begun while Mute is on, and that no file but sound.stet uses the browser's audio. That sound.stet plays nothing but those tunes was only checked by hand.

Which tune each move asks for is only tested, with a fake speaker. So is that turning Mute on cuts short a tune that has begun, and that Mute holds after a reload and in other tabs. The real speaker's notes, and their being cut short, were checked by hand.

## The code

    stet prove          # proves the claims
    stet test           # needs Chromium
    stet test --scripts # also crashes and kills a real Chromium, and needs Python 3
    stet release        # writes the site to site/dist

The code is in site/src, and each file's tests are beside it.

- rules/ has the rules and their claims, with no vars or views. rules/moves.stet lists every move, and rules/steps.stet chooses the advice.
- play.stet makes each move. It hands the outcome to save.stet, to history.stet for Undo, to show.stet and to sound.stet. The claims in app.stet say who may write to storage, and what.
- backup.stet keeps a copy of the save in a file. Storage's `:unsent` area wouldn't do, since a tab on an older version wouldn't share it, and it doesn't say when it's done putting a game back.
- paint/ draws the canvas, and paint/motion.stet says what a still scene is.
- workshop/ is the side panel.
