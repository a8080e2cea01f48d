# Reviews

## 2027-01-09, at dfab5a6
Places are in meters from the middle of the map, east and then south. The window is 950 by 600.

**Tried outside the page:** 1,000 games by the surveyor, over the three valleys and the opening, all of
which finished. 4,800 games of random strokes, runs, sends and undos, with no panic. Grids of some 3,000
coils and 1,100 Bridge lines over laid coils. Coils stacked until the rails ran out.

**Tried in the page,** on Chromium's software GPU: sending by key, mouse and finger, with a draft, a
meeting and the surveyor, and both ways along 228 km. Ride, Undo, New and a reload. Sorting Crossings
while the train runs. Keys in dialogs, the menu and the Aim field. 17 sizes of window, and random steps.
I saw nothing that breaks a proved rule.

### Bugs, worst first
**1. A coil stops bridging partway, and the advice blames a run-up that it has.**
- Input: start afresh in Long Meadow. With Coil and Climb, click (0, 0). Choose Descend, and point at
  (-200, 0). Heights shows it well.
- Right: a coil with no meeting. README.md says that routes "bridge what they can", and this route has
  heights that clear everything within the slope limit, ending 122 m up.
- Seen: the coil ramps over the first one on each of its first seven or so turns, and then dives through
  it to the ground. The page says "The engine would meet wagon 3,846. A bridge needs 125 m of run-up to
  clear it." That meeting is 11.6 km into the piece, so the advice is no help. If the piece is laid,
  the engine stops there with 11,297 wagons in view.
- It's common. Of 189 places on a 50 m grid round that first coil, 76 do it with Descend, and 75 with Aim
  at 40. On the opening page, choose Descend and point at (-600, 0), which meets wagon 5,021.

**2. Bridge lays flat crossings where it has the run-up to ramp over.**
- Input: choose Pause, and start afresh in Long Meadow. With Coil and Aim, click (-450, 0), (50, 0) and
  (-200, 0). With Bridge and Aim, click (-700, -100), and open Crossings.
- Right: bridges. README.md says that Bridge "ramps over what it crosses if it has the run-up", and its
  button says "Draw track that ramps over what it crosses". The piece starts above these roads, and has
  460 m before the first of them.
- Seen: crossings 3553, 3554 and 3555 each say "Flat crossing". Their loops are longer than the train, so
  there's no meeting, and they count for the third star. If the owner wants that, the words are wrong.

**3. With a keyboard's draft, a double click sends the engine to another place than the one read.**
- Input: begin as in the ticket's case 1. Choose Coil, give the map the focus, and press Shift and Down,
  which drafts a coil. Point at the side view near its left end, where it reads "664 m along, 40 m up".
  Double-click without moving.
- Right: the engine goes to "the place that's read", which is 664 m along, with 166 wagons in view.
- Seen: the reading is still 664 m after the first click. After the second it's "16 m along, 25 m up, the
  engine", with 4 wagons in view. A double tap does the same.

### For the owner to decide
- **Sending the engine can cost laid track while the surveyor is on, even in a pause.** On the opening
  page, choose Pause and Surveyor. With Flat, drag through (-100, -150), (400, -150), (400, 150),
  (100, 150) and (100, -250), which has a meeting. With Coil, click (0, 0), for 76.8 km of track. On the
  side view, press End and Enter. The surveyor takes up both pieces, says so, and lays its own. The track
  is 58.2 km, the reading has gone, and Undo doesn't bring the pieces back. A run to there would set the
  surveyor off too, but the ticket says that sending changes no laid track. Should it wait in a pause?
- **A game isn't saved, and a dead end needs Undo.** Both are as README.md says, and as an earlier ticket
  settled. A reload loses the whole line without asking.
- **Heights covers Horseshoe's far tunnel** at 950 by 600, so it has to be closed, or the map moved, for
  the last click.
- **Windows smaller than those tested don't quite fit.** At 568 by 320 the advice overlaps the menu. There
  and at 540 by 360, Heights or a result pushes the toolbar past the window's edge.
