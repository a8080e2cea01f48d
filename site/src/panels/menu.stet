// The buttons in the top corner.
import icons { Icon }
import widgets/menus
import ../session
import ../session/gaze
import ../session/readings
import ../session/surveying
import ../valley { Valley, valley_count }
import ./help { Help }
import ./timetable { Timetable }
import ./toolbar { Choice }

var shows_timetable = false
var shows_help = false

pub view Menu() {
  <div class="panel menu" role="group" aria-label="Menu">
    <Choice
      label="Surveyor"
      tip="Let the surveyor lay the track"
      is_on={surveying.is_on}
      on.click={session.toggle_surveyor()}
    >
      <Icon name={icons.drafting_compass}/>
    </Choice>
    <Choice
      label="Ride"
      tip="Ride with the train"
      is_on={gaze.is_riding}
      on.click={session.toggle_ride()}
    >
      <Icon name={icons.train_front}/>
    </Choice>
    <button
      class="ghost"
      data-tip="See the whole valley"
      disabled={gaze.camera.is_overview()}
      on.click={gaze.see_whole_valley()}
    >
      <Icon name={icons.maximize}/><span>"Valley"</span>
    </button>
    <button
      class="ghost"
      data-tip="How long each crossing stays occupied"
      on.click={@shows_timetable = true}
    >
      <Icon name={icons.clock}/><span>"Crossings"</span>
    </button>
    <Choice
      label="Heights"
      tip="See the line from the side"
      is_on={readings.shows_heights}
      on.click={readings.toggle_heights()}
    >
      <Icon name={icons.chart_spline}/>
    </Choice>
    <Valleys/>
    <button class="ghost" on.click={@shows_help = true}>
      <Icon name={icons.info}/><span>"Help"</span>
    </button>
  </div>
  if @shows_help { <Help on.close={@shows_help = false}/> }
  if @shows_timetable { <Timetable on.close={@shows_timetable = false}/> }
}

view Valleys() {
  live valleys = List.filled_by(valley_count, number => Valley.numbered(number))

  <menus.Menu class="ghost" popup_label="Start afresh in a valley">
    view label() {
      <Icon name={icons.mountain_snow}/>
      <span>"New"</span>
    }
    for number, valley in @valleys key number {
      <menus.MenuItem aria-label={valley.name} on.click={session.start(number)}>
        <span class="valley">{valley.name} <small>{valley.blurb}</small></span>
      </menus.MenuItem>
    }
  </menus.Menu>
}
