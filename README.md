# Longer Than the Railway

A train of 20,000 wagons, 80 km long, pours out of a tunnel into a valley that's less than 2 km
across. You lay track until all of it is in view, and then lead it into the far tunnel at just that
tunnel's height. The train is so long that it can run into its own wagons, so good lines wind into
great coils and cross themselves by bridges.

## Running it
The game is written in Stet, and needs a browser that has WebGPU.

    stet run     # serves it at http://127.0.0.1:8080
    stet prove   # proves the rules
    stet test    # runs the tests, which take some 25 minutes on a GPU that's drawn in software

## Your first game
The page opens in Long Meadow, with one coil laid and the train pouring into it. Track always goes on
from the gold ring, which is the *railhead*. The line of advice above the buttons says what to do next.

1. Leave **Coil** chosen, and choose **Aim**. Your coils will now make for the far tunnel's height,
   which is 110 m.
2. Point at the middle of the valley to see a draft of a coil, and click to lay it.
3. Click the center of the first coil, on the left, and then the middle of the valley again. The advice
   now says "There's room for the whole train. Now click the far tunnel."
4. Click the green ring at the far tunnel, on the right. That finishes the line.
5. Choose **700×**, and watch for about a minute as the whole train comes into view and leaves.

A card then gives your result, headed "All twenty thousand". Depending on just where you clicked, it has
113 to 118 km of track, and at least two of the three stars. To see another way, start afresh with
**New** and choose **Surveyor**, which builds the line for you.

## The rules

### Laying track
- Pointing shows a draft of the next piece, for the place under the pointer even when the map moves. A
  click or a drag lays it. Each click lays a piece, even in a double click.
- **Coil** winds a spiral, and **Flat** draws a line that never ramps over other track. **Bridge** draws
  one that ramps only where the engine would otherwise meet a wagon, if it has the run-up. So it may
  cross flat where the tail has cleared.
- The track has a *place* for each wagon's length, so a *step* from one place to the next is 4 m. It
  never rises or falls by more than 1 in 25, which is 16 cm a step.
- A piece that rock cuts short stops 25 steps (100 m) before the rock, to leave room to turn. A dead end
  is still possible, since a piece that fits is laid whole even if it ends facing rock, and now and then
  100 m is too little. **Undo** takes up the last piece, and is the way out.
- A draft that misses the far tunnel's height is *refused*, and can't be laid. It's still drawn on the
  map and the side view, but it adds no crossing, changes no time and shows no meeting of its own. A
  meeting on the laid track still shows.

### Gaining and losing height
- A coil or a line can **Descend**, stay **Level**, **Climb** or **Aim** (A). A piece that's bound for
  the far tunnel ignores that choice.
- Aim rises or falls 16 cm each step until it's at the *Aim height*, and then holds it. The ground,
  bridges and a coil's last turn lift it, and it comes back at the same rate.
- Coils and lines share the Aim height, and each new game starts it at the far tunnel's. Its field
  takes whole meters from 1 to 300, on Enter or when you leave it. Anything else puts the old number back.
- A coil that's coming down, with Descend or an Aim below the railhead, ramps over older track on every
  turn that needs it, and comes down where it can. If it would have a meeting that Level wouldn't, it
  stays level.

### Meetings
- A *meeting* is a place where the engine would run into one of its own wagons. The page marks the place
  and names the wagon. You can lay the piece anyway, and the engine then stops short and waits until you
  undo it.
- The meeting's label goes above the stop sign, or wherever nearby it leaves the sign, the crossing, the
  engine and the ringed wagon in sight. From far away, it only keeps off the places where the engine and
  the wagon will wait. It makes way for a crossing's label, and stays in the window while the sign does.

### Crossings
- A crossing's height is the difference between its two roads at the very spot where their center lines
  cross, with each road rising evenly from one place to the next. Under 5 m, it's a flat crossing. At
  5 m or more it's a bridge, whose height is shown to the nearest meter. Its label, the Crossings list,
  its mark and the result all go by this, and its diamond or lamp is centered on that spot.
- There's one exception, because the train must never be on both roads of a flat crossing. If a loop is
  exactly as long as the train, the engine can pass the last wagon with 5 m between them, and so with no
  meeting, on slopes that cross at a little less. That's a bridge, and earns no star.
- Roads that weave or touch count each time that their center lines cross. Where center lines meet at a
  joint or share a stretch, the later road is taken to be a hair further east, and far less than that
  further south. So roads that change sides there cross an odd number of times, nearly always once.
  Roads that only touch cross an even number, such as twice or not at all.
- Point at a crossing, or open **Crossings**, to see how long it will stay occupied. Where one step
  crosses several roads, pointing gives a flat crossing if there is one, and the list can show each.
- While the engine waits at the railhead of an unfinished line, a label that gives a time adds "The train
  is waiting for more track." Pause alone doesn't add that.
- While a crossing is in the window, so is all of its label. The label leans inward near a side, and
  goes above the crossing near the bottom.

### The advice
- The advice says how far below or above the far tunnel a draft ends, going by the two heights as
  they're shown, in whole meters. For a refused draft, it says why.
- If rock leaves nothing to lay, it says to try another way, or to undo the last piece if there is one.
  Advice about a meeting or the far tunnel's height comes first.
- Once there's room for the whole train, it says to click the far tunnel only if that would finish the
  line with no meeting, using the tool in hand. Look counts as Coil. If the whole way there has too few
  steps to make up the height, it gives the least track that would. For any other reason, such as rock
  or a meeting, it says that there's no straight way.

### The clock
- The train moves one place in each second of the valley's clock, so it takes 5 h 33 min to pass. If
  you stay until night, the lanterns are lit.
- **P** pauses, and resumes at the speed that last ran, whether the key or the button paused it.

### The surveyor
- The **Surveyor** builds while you watch. It lays one piece when you turn it on, and then works only
  while the train runs. In a pause it stays on, but lays nothing more and takes up nothing more.
- If your track has a meeting, it takes up that piece and all the later ones without asking, and says so.
- Your track can stump it. It then says so, and turns off. Undo turns it off too.

### The side view
- **Heights** (H) opens a side view, which plots height against distance from the first tunnel to the
  end of any draft. It shows the ground, the laid track, the draft, the train and both roads of each flat
  crossing. It marks the meeting, the far tunnel's height and, while Aim is chosen, the aim height.
  However long the line, it loses no peak, dip or mark.
- Point at it, or touch it, to read the laid place that's nearest along the line. A *reading* gives the
  place's distance, its height and whichever vehicle is on it now, and the map marks the place. It
  changes nothing, and stays until Heights is closed, or its place is taken up by Undo, the surveyor or a
  new game.
- With the focus on the side view, Home and End read the laid line's ends. Left and right move 25
  places, from the first tunnel if there's no reading yet.
- A double click, a double tap or Enter there sends the engine to the reading, if there is one. A single
  click or a drag doesn't. The engine goes at once, forward or back, and the clock moves a second for each
  place that it really moves. The pace, the reading, a ride and the laid track stay as they were.
- A train that's sent is just as if it had run there from the first tunnel. So a meeting on the way stops
  it short, the last wagon is announced if it comes out, the second star's count is that run's, and a
  result goes until the train has left again.

### The result
- When the last wagon has gone, a card gives the result. Getting that far earns the first star.
- The second star is for having the whole train in view at once. It goes by the wagons alone, so the
  engine may be in the far tunnel by then. Its count starts again with **Run it again**, and Undo cuts it
  back to the wagons still in view.
- The third star takes any flat crossing that the tail had cleared.
- There are three valleys. A game isn't saved, and a reload, **New** and **Next valley** start afresh
  without asking.

### Looking around
- **Look**, the right button or two fingers move the map. Once fingers that moved it are lifted, nothing
  is pointed at. A tap with Look points, and a mouse points wherever it is.
- **Ride** takes you along with the engine. A rider can't lay track, and choosing a tool ends the ride.
- To use the keyboard, Tab to the map. Shift and an arrow points, Space begins a drag, and Enter lays the
  draft. The arrows move the map, and + and − zoom it. **Help** lists the other keys.

### The window
- The page fits any window from 360 by 640 or 640 by 360 up. The side view and the result's card cover
  no button, and the side view leaves the advice and the card clear too. The card scrolls if the window
  is too small for it.
- On a phone, the figures in the corner shrink to make room for the side view or the card, and go while
  there are both.
- The side view and notices may cover the map, a notice may cover the side view, and Crossings may scroll
  sideways.

## Known limits
- A tunnel's roof is drawn over track and wagons that pass above it.
- While a keyboard's draft shows, a double click on the side view can send the engine to another place
  than the one first read.
- On a phone, the far tunnel's label and the meeting's can overlap.

## What's proved
In the proofs, the track is a list of points in whole centimeters, one for each place.

These are proved of any track and any length of train, in site/src/rules:

- **Wagons keep their order and spacing.** On the map, each is 4.00 to 4.03 m from the one ahead,
  and at each step it moves to where that one was. Adding track moves none of them, and every wagon
  is counted as waiting, in view or gone.
- **No two occupy a crossing at the same height.** Any two vehicles in the valley that aren't coupled
  to each other are at least 6 m apart on the map or 5 m apart in height, at a crossing or anywhere
  else.
- **The train goes just as far as it should.** It runs until it's one place short of a meeting, or at
  the railhead, and nothing else stops it. Once the engine is in the far tunnel, every wagon follows.
- **Track never exceeds the slope limit** of 1 in 25.
- **A predicted meeting names exactly the wagon that would be in the way.** It's at the first place
  where any would be, and if several would, it names the nearest. If none is predicted, there's none.
- **Every crossing is found, and just once.** Two steps of the track that aren't neighbors are listed
  if their center lines cross, and not otherwise. The rule above for joints never hides two that plainly
  cut across each other. Each crossing's height and kind are as above, and its spot is on both center
  lines.
- **The train is never on both roads of a flat crossing.** If the engine has got onto the second road,
  the last wagon had already left the first. So a train that has left the valley took every flat
  crossing after its tail had cleared it, which is what the third star is for.
- **A crossing is called occupied just when a vehicle is on one of its roads.** A road is the 4 m step
  that crosses, and a vehicle is on it from when it has taken that step until it takes the next.
- **A crossing's times are right to the second:** how long it stays free, and then how long it's
  occupied, which is for good if a meeting stops the train on it. The times suppose that the draft is
  laid if it can be, and that the train isn't kept waiting at the railhead.
- **A reading has its place's true height, and just the vehicle that's on it,** or none if there's
  none. Which place is read, and the words, are only tested.

These are proved of every game, in game.stet and its parts, surveyor.stet, outcome.stet, side_view.stet
and planning/:

- **The crossings and the meeting are never out of date.** They're those of the laid track, and of its
  draft if that can be laid. A refused draft changes none of them, and so no time.
- **Drafting changes no laid track and moves no wagon,** and what's laid is just what was drafted. A
  stroke that leaves nothing to lay changes no laid track.
- **A piece is planned to stop just 25 steps before the first rock on its route,** or to go all the
  way if there's none. Rock is ground that's too high to climb to. That the ground is measured rightly,
  and that the draft has every step that was planned, are only tested.
- **An aimed Flat line rises or falls 16 cm a step until it's at its height, and stays there,** except
  where it ramps up just enough to clear the ground or the roofs. An aimed Bridge line or coil is never
  lower than that. That it's no higher either, where nothing lifts it, is only tested.
- **A coil that's clear with Level is clear with Descend, and with Aim below the railhead.** That it
  still comes down where it can is only tested.
- **A coil or a Bridge line never gives up bridging.** It leaves a meeting only where it hasn't the
  run-up to pass 5 m over the wagon, where that would take it above 300 m, or on a loop of under 32
  steps. A piece that's bound for the far tunnel also has to leave room to come down, and isn't covered.
- **The advice to click the far tunnel rests on a piece that finishes the line with no meeting.** The
  game tries that piece on the track that's laid now. That your click then lays the very same piece is
  only tested. If the way is too short to make up the height, the length that the game asks for is the
  least that would do.
- **The side view loses no peak or dip,** though it leaves out places on a long line. Near each place,
  it keeps one that's at least as high and one that's at least as low. That "near" is within a pixel is
  only tested.
- **The train is taken to be waiting for track only when it really is:** it has stopped, it hasn't
  left, and the laid track has no meeting.
- **Undo takes up just the last piece,** and any draft. The earlier track, its crossings and the clock
  stay as they were. The engine keeps its place unless it was past the new railhead, and then backs to
  just there. With nothing laid, Undo changes nothing.
- **Sending the engine changes nothing but the train and the clock,** and so no laid track. The engine
  gets to the place, unless a meeting on the way stops it one short. The train hasn't left, so there's
  no result. The clock moves a second for each place that the engine did.
- **A train that was sent is just like one that ran there from the first tunnel, and earns the same
  stars.** Only the clock may differ, and how far the wagons have slid toward their next step.
- **The surveyor takes up nothing if the laid line has no meeting,** or if it finds no way on. When it
  lays a piece, no meeting is left, and it counts rightly the pieces that it took up. If there is a
  meeting, it's only tested that the pieces before that one are spared.
- **The result comes when the last wagon has gone, and its counts and stars are right.** The most
  wagons in view is the most that there were at once, on a run over the track as it stands. The second
  star takes all 20,000, and the third a flat crossing that the tail had cleared.

One thing is proved of the whole page, in app.stet and session.stet:

- **In a pause, no piece is laid or taken up** but by laying a stroke, Undo or the Surveyor's switch.
  Starting afresh replaces the whole game, which this leaves out. Which click or key does each of those
  is only tested.

The proofs leave out three things:
- They say nothing of the rest of the page, such as what's drawn or written, or what a click or a key
  sets off.
- The picture slides the wagons from one step to the next. All that's proved of that is that a waiting
  train stands on a whole step.
- They say what's true when an action finishes, and not that it always will finish without a panic.

## What's only tested
A rule that isn't listed as proved rests on tests alone. They cover these:

- The count of crossings at a joint is odd or even as the rule says. The tests also compare the crossings
  and the meeting with slow searches of a whole track, and a game with a plain model.
- Routes are smooth and stay above the ground, and Bridge ramps only where it has to. The surveyor
  finishes each valley.
- The advice, the labels, the readings and the result say the right things. The advice suggests the far
  tunnel whenever the click would work, and picks the right warning when it wouldn't.
- The mouse, fingers, keys, buttons and the Aim height field do what the rules say, and the first game
  above goes as it's told. Fractions of a second add up, so the train keeps time with the clock.
- The labels and the panels go where the rules say. The side view is tried in windows of 360 by 640, 640
  by 360, 390 by 800 and 950 by 600. Keeping a crossing's label in the window takes a font in which it's
  at most 300 pixels wide.
- The side view shows and marks what it should. The picture has each vehicle in the valley and no others,
  under the decks that have headroom over it, and the red ring is on the wagon that's named. The tests also
  look at its scenery, track, drafts, shadows, smoke, marks and night. It has only been seen on
  Chromium's software GPU.

One thing is checked as the game runs: the track refuses a planned step that's too steep or the wrong
length, and the planner then panics. That it never plans one is only tested.

## The code
It's all in site/src.

- rules/ has the proved railway, which nothing outside it can break.
- planning/ turns a stroke into a route and then into heights, which the track may refuse.
- game.stet puts those together, and questions.stet says where things are in a game. outcome.stet gives
  the stars, side_view.stet lays out the side view, and labeling.stet places the labels.
- session.stet has the game that's being played, and session/ has the rest of the page's state.
- picture/ has the shaders and the side view's pen, and panels/ has the buttons.
- page_tests/ has the tests that open the page, in a file for each subject. Other tests are beside their
  modules, and test_helpers/ has the steps and the lines that tests share.

The page uses Stet's look, icons, dialogs, menus, toasts, tooltips, shortcuts, data table and
gestures. It leaves out extra/zoomable, which scales markup, because the GPU has to redraw the map for
each zoom. It leaves out extra/undo, which would copy the whole railway for each piece and would turn
back the train's clock too. It leaves out extra/panes for the side view, which floats over the map as
the other panels do, so that opening it doesn't move the valley under the pointer.
