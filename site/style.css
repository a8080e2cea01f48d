@import "stet/look";

@palette { color: #ffb81f; gray: cool }

:root {
  --glass: rgb(16 21 32 / 0.86);
  --gold: #ffc94d;
  --alarm: #c81e2b;
  --font-heading: "Iowan Old Style", Palatino, Georgia, serif;
}

html, body { margin: 0; height: 100%; overflow: hidden; background: #10151f; }
main > canvas { position: fixed; inset: 0; width: 100%; height: 100%; max-width: none; touch-action: none; cursor: crosshair; }
canvas:focus-visible { outline: 2px solid var(--gold); outline-offset: -2px; }

.panel {
  margin: 0;
  border-radius: 12px;
  color: #f3f1ea;
  background: var(--glass);
  box-shadow: 0 2px 12px rgb(0 0 0 / 0.35);
  font-variant-numeric: tabular-nums;
}

.no-gpu { position: fixed; inset: 40% auto auto 50%; translate: -50%; padding: 1rem 1.5rem; }

/* The figures */

.tally { padding: 10px 14px; pointer-events: none; }
.tally h1 { display: flex; justify-content: space-between; align-items: baseline; margin: 0; font-size: 16px; color: var(--gold); }
.tally time { font: 12px var(--font-sans); color: #aab2c2; }
.tally .count { margin: 0; font-size: 13px; }
.tally strong { font-size: 20px; }
.tally dl { display: flex; flex-wrap: wrap; justify-content: space-between; margin: 0; font-size: 11px; }
.tally dl div { display: flex; gap: 5px; }
.tally dt { color: #aab2c2; font-size: inherit; }
.tally dd { margin: 0; white-space: nowrap; }

.train {
  display: flex;
  justify-content: space-between;
  height: 7px;
  margin: 2px 0 7px;
  border-radius: 4px;
  overflow: hidden;
  background: linear-gradient(to left, #f2353c, #ff7a21, #ffb81f, #ffe95c, #2fe0b0, #1fb6f0, #2f6df5, #7a48f0, #c840e0, #ff4f9e, #f2353c) right / 25%;
}
.train span { background: rgb(30 36 50 / 0.9); }

/* The advice and the buttons */

.advice { padding: 5px 14px; font-size: 14px; text-align: center; }
.advice[data-tone=good] { background: #11694a; }
.advice[data-tone=warning] { color: #261a00; background: var(--gold); }
.advice[data-tone=danger] { background: var(--alarm); }

.toolbar { display: flex; flex-wrap: wrap; justify-content: center; gap: 6px; }
[role=group].panel { display: flex; gap: 2px; padding: 4px; pointer-events: auto; }
[role=group].panel > button { flex-direction: column; gap: 2px; min-width: 50px; height: 46px; padding: 0 6px; border-radius: 8px; font-size: 11px; color: inherit; }
[role=group].panel > button svg { width: 18px; height: 18px; }
[role=group].panel > button[aria-pressed=true] { color: #261a00; background: var(--gold); }

.aim { gap: 1px; place-content: center; justify-items: center; padding: 0 2px; font-size: 11px; font-weight: inherit; white-space: nowrap; color: inherit; }
.aim input { width: 48px; height: 26px; min-height: 0; padding: 0; font-size: 16px; text-align: center; }

/* An item of New's menu. */
.valley { display: grid; padding: 5px 0; max-width: 260px; text-align: start; white-space: normal; }
.valley small { color: var(--muted-foreground); }

/* The side view */

.heights { display: grid; grid-template: auto minmax(0, 1fr) / auto minmax(0, 1fr); column-gap: 10px; width: min(900px, 100%); height: 118px; padding: 4px 8px; font-size: 12px; line-height: 17px; pointer-events: auto; }
.heights canvas { grid-column: 1 / -1; width: 100%; height: 100%; border-radius: 4px; touch-action: none; cursor: col-resize; }
.heights canvas:focus-visible { outline-width: 1px; outline-offset: 1px; }
.heights p { margin: 0; white-space: nowrap; }
.heights ul { display: flex; flex-wrap: wrap; justify-content: end; gap: 0 10px; height: 17px; overflow: hidden; margin: 0; padding: 0; list-style: none; font-size: 11px; white-space: nowrap; }
.heights li { margin: 0; }
.heights li::before { content: ""; display: inline-block; width: 10px; margin-right: 4px; vertical-align: middle; border-top: 2px solid #59f395; }
.heights .aimed::before { border-top: 2px dashed var(--gold); }
.heights .meeting::before { width: 2px; border-top: 10px solid #ff2730; }

/* Labels on the map */

.labels { position: fixed; inset: 0; overflow: hidden; pointer-events: none; }
.pin { position: absolute; display: grid; padding: 2px 8px; border-radius: 7px; font-size: 12px; text-align: center; white-space: nowrap; translate: -50% calc(-100% - 18px); }
.pin.meeting { font-weight: 600; background: var(--alarm); translate: -50% -50%; }

/* labeling.stet doesn't measure a crossing's label. It takes the gap to be 16px, the width to be at most 300px, and the height to be at most 42px for two lines and 60px for three.
   So if you change those here, or by .pin's font or padding, change them there and in labeling.tests too. */
.pin.crossing { translate: 0 16px; }
.pin.crossing.above { translate: 0 calc(-100% - 16px); }

.cross { position: absolute; display: grid; translate: -50% -50%; color: white; filter: drop-shadow(0 0 1px black) drop-shadow(0 0 1px black); }
.cross svg { width: 24px; height: 24px; }

/* The result's card */

.ending { display: grid; gap: 12px; width: min(420px, 100%); max-height: 100%; padding: 20px 24px; overflow-y: auto; }
.ending h2 { margin: 0; font-size: 24px; color: var(--gold); }
.ending p { margin: 0; }
.ending ul { margin: 0; padding: 0; list-style: none; color: #aab2c2; }
.ending li span { margin-right: 8px; }
.ending .done { color: #f3f1ea; }
.ending .done span { color: var(--gold); }

/* Dialogs */

dialog.timetable { width: min(620px, 100vw); max-width: none; font-variant-numeric: tabular-nums; }
dialog.timetable h2 { margin: 0; }
dialog.help { width: min(600px, 100vw - 24px); max-width: none; }
dialog.help h2 { margin: 0; }
dialog.help dl.shortcuts { display: grid; grid-template-columns: repeat(auto-fill, minmax(150px, 1fr)); gap: 0 24px; font-size: 13px; }

/* Where the panels go

   No rule above depends on the window's size. The rules below place the panels in a large window, and then say what's
   different in each kind of smaller one. A phone gets the rules for a narrow window that fit its width, those for any
   phone, and those for being upright or on its side. */

/* The panels float over the map's corners. */
.tally { position: fixed; top: 12px; left: 12px; width: 290px; }
.menu { position: fixed; top: 12px; right: 12px; }
.toasts { --toasts-inset: 76px 12px auto auto; }
main > footer { position: fixed; inset: auto 8px 10px; display: grid; justify-items: center; gap: 6px; pointer-events: none; }

/* With the result's card or the side view, they share a grid, so that none covers another. The card gets the room that
   the others leave, and scrolls in it. If they leave too little, the page scrolls too.

   Rows are kept apart by margins that face the card's row, so one whose panel is missing takes up no room. The side view
   is below the advice, whose height changes. */
main:has(.ending, .heights) {
  --middle-row: minmax(80px, 1fr);

  position: fixed;
  inset: 0;
  display: grid;
  grid-template:
    "tally   menu"
    "ending  ending" var(--middle-row)
    "advice  advice"
    "heights heights"
    "toolbar toolbar" / minmax(0, 1fr) auto;
  align-items: start;
  column-gap: 6px;
  padding: 12px 12px 10px;
  overflow-y: auto;

  > footer { display: contents; }
  .tally, .menu, .ending, .advice, .heights, .toolbar { position: relative; inset: auto; }
  .tally { grid-area: tally; margin-bottom: 6px; }
  .menu { grid-area: menu; justify-self: end; margin-bottom: 6px; }
  .ending { grid-area: ending; place-self: center; }
  .advice { grid-area: advice; justify-self: center; margin-top: 6px; }
  .heights { grid-area: heights; justify-self: center; margin-top: 6px; }
  .toolbar { grid-area: toolbar; justify-self: center; margin: 6px -4px 0; }
}

/* The card is smaller beside the side view. Without that, the advice is as wide as when it floats. */
main:has(.heights) .ending { gap: 6px; padding: 10px 16px; }
main:has(.ending):not(:has(.heights)) .advice { margin-inline: -4px; }

/* A narrow window has smaller buttons, so that the menu fits beside the figures or in the window. */
@media (max-width: 799px) {
  [role=group].panel > button { min-width: 44px; padding: 0 4px; }
}

/* Smaller still, they keep the toolbar to one row. */
@media (min-width: 560px) and (max-width: 719px) {
  [role=group].panel > button { min-width: 37px; padding: 0 3px; }
}

/* A floating menu goes below the figures, which take the whole width. */
@media (max-width: 680px) {
  .tally { right: 12px; width: auto; }
  .menu { top: 116px; }
  .toasts { --toasts-inset: 178px 12px auto auto; }
}

/* Any phone has a smaller card, and has the side view above the valley. The figures shrink to make room for either of
   those, and go when there are both. */
@media (max-width: 559px), (max-height: 480px) {
  .ending { gap: 6px; padding: 10px 16px; }
  .ending h2 { font-size: 20px; }

  main:has(.ending) :is(.train, .tally dl) { display: none; }

  main:has(.heights) {
    .heights { margin-block: 0 6px; }
    .tally { padding-block: 4px; }
    .tally h1, .train, &:has(.ending) .tally { display: none; }
  }
}

/* A phone that's upright has one column, and the side view's key gets a line of its own. */
@media (max-width: 559px) {
  main:has(.ending, .heights) {
    grid-template: "tally" "menu" "heights" "ending" var(--middle-row) "advice" "toolbar" / minmax(0, 1fr);
  }

  .heights { grid-template: auto auto minmax(0, 1fr) / minmax(0, 1fr); height: 112px; }
  .heights ul { justify-content: start; }

  @media (max-width: 379px) {
    [role=group].menu > button { min-width: 10vw; padding: 0 3px; }
  }
}

/* A phone that's on its side has the card's buttons beside its words. The side view leaves the far tunnel in sight to
   its right, or takes the figures' place when there's a card. */
@media (width > 559px) and (max-height: 480px) {
  main:has(.ending, .heights) {
    grid-template:
      "tally   menu"
      "heights heights"
      "ending  ending" var(--middle-row)
      "advice  advice"
      "toolbar toolbar" / minmax(0, 1fr) auto;

    .heights { justify-self: start; width: 75%; height: 84px; }
    &:has(.ending) .heights { grid-area: tally; width: 100%; }
    &:not(:has(.ending)) { --middle-row: minmax(50px, 1fr); }
  }

  .ending { grid-template-columns: 1fr auto; width: min(560px, 100%); }
  .ending .row { grid-area: 1 / 2 / 4; flex-direction: column; align-items: stretch; justify-content: center; }
}
