// The card that's shown once the last wagon has gone.
import ../outcome { Outcome, outcome_of }
import ../session
import ../valley { valley_count }
import ../words

pub view Ending() {
  if outcome_of(session.game) is some(outcome) { <Card outcome={outcome}/> }
}

view Card(outcome: Outcome) {
  <section class="panel ending" aria-label="Result">
    <h2>
      if outcome.is_whole { "All twenty thousand" } else { "Longer than the railway" }
    </h2>
    <p>
      "{words.length(outcome.steps)} of track, with "
      "{outcome.bridges.with_noun("bridge", "bridges")} and "
      "{outcome.flat_crossings.with_noun("flat crossing", "flat crossings")}."
    </p>
    <ul>
      <Feat is_done={true}>"Out the other side"</Feat>
      <Feat is_done={outcome.is_whole}>
        "The whole train in view at once ({outcome.most_in_view.with_commas()} were)"
      </Feat>
      <Feat is_done={outcome.took_flat_crossing}>
        "A flat crossing, taken after the tail had cleared it"
      </Feat>
    </ul>
    <div class="row">
      <button on.click={session.run_again()}>"Run it again"</button>
      <button class="primary" on.click={session.start((session.valley_number + 1) % valley_count)}>
        "Next valley"
      </button>
    </div>
  </section>
}

view Feat(is_done: Bool, children: view()) {
  <li class.done={is_done}>
    <span role="img" aria-label={if is_done { "Done" } else { "Not done" }}>
      if is_done { "★" } else { "☆" }
    </span>
    children()
  </li>
}
