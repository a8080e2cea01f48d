// How to play.
import widgets/dialog
import widgets/shortcuts
import ../keys

pub view Help(on.close) {
  <dialog.Dialog class="help" aria-label="How to play" on.close={on.close()}>
    <header class="row">
      <h2>"How to play"</h2>
      <button class="end" on.click={on.close()}>"Close"</button>
    </header>
    <p>
      "The train is 80 km long, and the valley is less than two. Lay enough track to bring all "
      "20,000 wagons into view, and then lead it into the far tunnel at just the tunnel's height."
    </p>
    <ul>
      <li>
        "Track always goes on from the gold ring. Point to see a draft, and click or drag to lay it."
      </li>
      <li>
        "It can rise or fall by only 1 in 25, and a bridge needs 5 m of headroom. Plan ahead."
      </li>
      <li>
        "Aim rises or falls as fast as it can to the height that you enter, and then holds it. The "
        "ground, bridges and a coil's last turn lift it. Each game starts it at the far tunnel's height."
      </li>
      <li>
        "Heights shows the line from the side, with a diamond on each road of a flat crossing. Point "
        "at it, or touch it, to read a place's height and vehicle, and to ring that place on the map."
      </li>
      <li>
        "Double-click or double-tap the side view to send the engine to that place, forward or back. "
        "The wagons and the clock go with it, and it still stops short of a meeting."
      </li>
      <li>
        "The advice says how far below or above the far tunnel a draft ends. It tells you to click the "
        "tunnel only if that will finish the line with the tool in hand, and otherwise says why not."
      </li>
      <li>
        "A flat crossing is safe only if the loop before it is longer than the train. Otherwise the " "engine meets its own wagons, and you're told which one."
      </li>
      <li>
        "Scroll or pinch to zoom. Drag with the right button, two fingers or Look to move about."
      </li>
    </ul>
    <shortcuts.Sheet commands={keys.commands}/>
    <p>
      "To draw with the keyboard, Tab to the map. There the arrows move about, and + and − zoom."
    </p>
    <shortcuts.Sheet commands={keys.map_commands}/>
    <p>
      "To read the line with the keyboard, open Heights and Tab to the side view. There Enter sends "
      "the engine to the place that's read."
    </p>
    <shortcuts.Sheet commands={keys.plot_commands}/>
  </dialog.Dialog>
}
