// The figures in the corner, and the line of advice.
import ../game { train_length }
import ../session
import ../session/toolbox
import ../words

// The bar is the whole train, with the engine on the right.
pub view Tally() {
  live census = session.game.railway.census()
  live steps = session.game.railway.opened - 1
  live railhead = words.height(session.game.railway.railhead().z)
  live exit = words.height(session.game.railway.exit.z)
  live time = words.time_of_day(session.game.hour())

  <header class="panel tally">
    <h1>"Longer Than the Railway" <time>{@time}</time></h1>
    <p class="count">
      <strong>{@census.in_view.with_commas()}</strong>
      " of {train_length.with_commas()} wagons in view"
    </p>
    <div class="train" aria-hidden="true">
      <span style.width="{percent(@census.waiting)}%"></span>
      <span style.width="{percent(@census.gone)}%"></span>
    </div>
    <dl>
      <div><dt>"Track"</dt><dd>"{words.length(@steps)} / {words.length(train_length)}"</dd></div>
      <div><dt>"Height"</dt><dd>"{@railhead} / {@exit}"</dd></div>
    </dl>
  </header>
}

fn percent(wagons: Int) -> F64 { F64(wagons) * 100.0 / F64(train_length) }

pub view Advice() {
  live advice = words.advice(session.game, toolbox.tool_in_hand)

  <p class="panel advice" data-tone={@advice.tone.name}>{@advice.text}</p>
}
