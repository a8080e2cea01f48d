# Reviews

## 2027-01-09, at dfab5a6
Places are in meters from the middle of the map, east and then south. The window is 950 by 600.

**Tried outside the page:** 1,000 games by the surveyor, over the three valleys and the opening, all of
which finished. 4,800 games of random strokes, runs, sends and undos, with no panic. Grids of some 3,000
coils and 1,100 Bridge lines over laid coils. Coils stacked until the rails ran out.

**Tried in the page,** on Chromium's software GPU: sending by key, mouse and finger, with a draft, a
meeting and the surveyor, and both ways along 228 km. Ride, Undo, New and a reload. Sorting Crossings
while the train runs. Keys in dialogs, the menu and the Aim field. 17 sizes of window, and random steps.
I saw nothing that breaks a proved rule.

### Bugs, worst first
**1. A coil stops bridging partway, and the advice blames a run-up that it has.**
- Input: start afresh in Long Meadow. With Coil and Climb, click (0, 0). Choose Descend, and point at
  (-200, 0). Heights shows it well.
- Right: a coil with no meeting. README.md says that routes "bridge what they can", and this route has
  heights that clear everything within the slope limit, ending 122 m up.
- Seen: the coil ramps over the first one on each of its first seven or so turns, and then dives through
  it to the ground. The page says "The engine would meet wagon 3,846. A bridge needs 125 m of run-up to
  clear it." That meeting is 11.6 km into the piece, so the advice is no help. If the piece is laid,
  the engine stops there with 11,297 wagons in view.
- It's common. Of 189 places on a 50 m grid round that first coil, 76 do it with Descend, and 75 with Aim
  at 40. On the opening page, choose Descend and point at (-600, 0), which meets wagon 5,021.

**2. Bridge lays flat crossings where it has the run-up to ramp over.**
- Input: choose Pause, and start afresh in Long Meadow. With Coil and Aim, click (-450, 0), (50, 0) and
  (-200, 0). With Bridge and Aim, click (-700, -100), and open Crossings.
- Right: bridges. README.md says that Bridge "ramps over what it crosses if it has the run-up", and its
  button says "Draw track that ramps over what it crosses". The piece starts above these roads, and has
  460 m before the first of them.
- Seen: crossings 3553, 3554 and 3555 each say "Flat crossing". Their loops are longer than the train, so
  there's no meeting, and they count for the third star. If the owner wants that, the words are wrong.

**3. With a keyboard's draft, a double click sends the engine to another place than the one read.**
- Input: begin as in the ticket's case 1. Choose Coil, give the map the focus, and press Shift and Down,
  which drafts a coil. Point at the side view near its left end, where it reads "664 m along, 40 m up".
  Double-click without moving.
- Right: the engine goes to "the place that's read", which is 664 m along, with 166 wagons in view.
- Seen: the reading is still 664 m after the first click. After the second it's "16 m along, 25 m up, the
  engine", with 4 wagons in view. A double tap does the same.

### For the owner to decide
- **Sending the engine can cost laid track while the surveyor is on, even in a pause.** On the opening
  page, choose Pause and Surveyor. With Flat, drag through (-100, -150), (400, -150), (400, 150),
  (100, 150) and (100, -250), which has a meeting. With Coil, click (0, 0), for 76.8 km of track. On the
  side view, press End and Enter. The surveyor takes up both pieces, says so, and lays its own. The track
  is 58.2 km, the reading has gone, and Undo doesn't bring the pieces back. A run to there would set the
  surveyor off too, but the ticket says that sending changes no laid track. Should it wait in a pause?
- **A game isn't saved, and a dead end needs Undo.** Both are as README.md says, and as an earlier ticket
  settled. A reload loses the whole line without asking.
- **Heights covers Horseshoe's far tunnel** at 950 by 600, so it has to be closed, or the map moved, for
  the last click.
- **Windows smaller than those tested don't quite fit.** At 568 by 320 the advice overlaps the menu. There
  and at 540 by 360, Heights or a result pushes the toolbar past the window's edge.

## 2027-01-09, a second review, at dd73d95
The code is as it was for the review above, so its findings still stand. Places are as above. A phone is
390 by 800 with touch, and any other window is 950 by 600.

**Tried outside the page:** 6,000 short games, checking the advice for the far tunnel after each piece.
A first coil at 665 places in each valley, with three grades. Some 700 games that a player begins and the
surveyor takes over.

**Tried in the page:** playing by finger on a phone, with Look, refused pieces, labels, toasts, Help and
Crossings. Track that passes over a tunnel. Losing the GPU, and hiding the tab. Night, at twice the pixel
density. Clicks that close a menu or a dialog, two mouse buttons at once, and a drag that ends on the
toolbar. The built site's speed, with drawing off, up to 228 km and 7,292 crossings, where its figures
match those worked out outside the page. I saw no panic, and nothing that breaks a proved rule. Nothing
was seen on a real GPU or phone.

### Bugs, worst first
**1. After a refused tap on the far tunnel, laid crossings are called "Occupied for good".**
- Input: on a phone, start afresh in Long Meadow. With Coil and Climb, tap (-450, 0), (50, 0) and
  (-200, 0). Tap the far tunnel, which lays nothing, since "That arrives 130 m above the tunnel." Let
  10,172 wagons out, choose Pause, and open Crossings.
- Right: 3,462 crossings, with crossing 1 "Occupied for 5 h 1 min more". The laid line has no meeting.
  README.md says that times "suppose that the draft is laid", but this one can't be, and the advice
  rightly ignores its meeting.
- Seen: 3,588 crossings, and crossing 1 is "Occupied for good", as are others. The map says "Meets wagon
  61". The list doesn't say that any of this comes from a draft. Choose crossing 1 in it, and its label
  has the right time.

**2. Moving the map with a finger leaves a draft that nobody asked for.**
- Input: on a phone's opening page, choose Pause and Look. Drag the map from (-600, 0) to (-400, 0), and
  lift the finger. Choose Coil.
- Right: no draft, and "Lay track for 15,598 more wagons." The drag only moved the map, and nothing is
  pointing at it now.
- Seen: a coil is drafted where the drag began, and stays. The advice is "Room for 6,847 more wagons", and
  Crossings lists 1,343, though the track has none. Choosing one of them shows no crossing, and empties
  the list. If Coil was on Descend, the page warns that "The engine would meet wagon 5,021." After the
  three coils of the ticket's case 4, such a draft takes the place of "Now click the far tunnel."

**3. A crossing's label runs off the side of a phone.**
- Input: on a phone's opening page, choose Pause. With Bridge, tap (0, 0). With Look, tap (-440, 0).
- Right: the whole label, which is 282 pixels wide and would fit. The crossing is in plain view, over
  100 pixels from the edge.
- Seen: the label begins 34 pixels outside the window, or 42 at 360 by 640. It loses the word "Free", and
  reads "for 26 min 38 s, then occupied for 5 h 35 min".

**4. A tunnel's roof is drawn over a train that's 70 m above it.**
- Input: on the opening page, with Bridge and Climb, click (-850, -170). That ends 94 m up, over the first
  tunnel, which is at 24 m. Let the engine get to the railhead, and choose Ride.
- Right: the viaduct and the engine, above the roof. README.md says that the picture has each vehicle in
  the valley.
- Seen: the viaduct goes under the tunnel's tower and roof, which hide the engine and its first wagons.
  The middle of the window has only the gold ring, and smoke that comes out of the stone.

### For the owner to decide
- **One or two ordinary coils can stump the surveyor.** README.md allows that, but it gives up only after
  laying more coils of its own. On the opening page, click (400, 0), and choose Surveyor. In two tries of
  three, it built to 80 km and then said "Undo a piece, and ask again." Doing so failed too. That happened
  for 4 of 55 such first clicks. In a fresh Long Meadow, coils at (-450, 0) and (350, 0) stumped it in all
  40 tries, and again after each Undo.
- **A double click on the map lays two pieces,** with no time to see the second one's draft. On the opening
  page, one at (300, 0) stacks two coils, and ends 141 m above the far tunnel. The side view now teaches
  players to double-click.
- **On a phone, the last wagon's toast covers most of the side view** for five seconds, just after the
  double tap that brought it on. A touch there lands on the toast.
- **On a phone, Crossings shows only the start of each time,** as in "Free for 27 mi", until the table is
  scrolled sideways.
- **A coil with Descend is slow to draft.** The largest holds up the page for a quarter of a second each
  time that the pointer moves. The other grades take about 60 ms or less.
