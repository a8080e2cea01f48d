// The buttons in the top corner.
import icons { Icon }
import widgets/menus
import ../session
import ../valley { Valley, valley_count }
import ./toolbar { Choice }

pub view Menu() {
  <div class="panel menu" role="group" aria-label="Menu">
    <Choice
      label="Surveyor"
      tip="Let the surveyor lay the track"
      is_on={session.is_surveying}
      on.click={session.toggle_surveyor()}
    >
      <Icon name={icons.drafting_compass}/>
    </Choice>
    <Valleys/>
  </div>
}

view Valleys() {
  live valleys = List.filled_by(valley_count, number => Valley.numbered(number))

  <menus.Menu class="ghost" popup_label="Start afresh in a valley">
    view label() {
      <Icon name={icons.mountain_snow}/>
      <span>"New"</span>
    }
    for number, valley in @valleys key number {
      <menus.MenuItem aria-label={valley.name} on.click={session.start(number)}>
        <span class="valley">{valley.name} <small>{valley.blurb}</small></span>
      </menus.MenuItem>
    }
  </menus.Menu>
}
