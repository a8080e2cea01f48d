// The card that's shown once the last wagon has gone.
import ../game { Game, train_length }
import ../session
import ../valley { valley_count }
import ../words

pub view Ending() {
  if session.game.railway.has_left() { <Card game={session.game}/> }
}

view Card(game: Game) {
  live flat = game.crossings.count(crossing => crossing.is_flat)
  live is_whole = game.most_in_view == train_length

  <section class="panel ending" aria-label="Result">
    <h2>
      if @is_whole { "All twenty thousand" } else { "Longer than the railway" }
    </h2>
    <p>
      "{words.length(game.railway.opened - 1)} of track, with "
      "{(game.crossings.size - @flat).with_noun("bridge", "bridges")} and "
      "{@flat.with_noun("flat crossing", "flat crossings")}."
    </p>
    <ul>
      <Feat is_done={true}>"Out the other side"</Feat>
      <Feat is_done={@is_whole}>
        "The whole train in view at once ({game.most_in_view.with_commas()} were)"
      </Feat>
      <Feat is_done={@flat > 0}>"A flat crossing, taken after the tail had cleared it"</Feat>
    </ul>
    <div class="row">
      <button on.click={session.run_again()}>"Run it again"</button>
      <button class="primary" on.click={session.start((session.valley_number + 1) % valley_count)}>
        "Next valley"
      </button>
    </div>
  </section>
}

view Feat(is_done: Bool, children: view()) {
  <li class.done={is_done}>
    <span role="img" aria-label={if is_done { "Done" } else { "Not done" }}>
      if is_done { "★" } else { "☆" }
    </span>
    children()
  </li>
}
