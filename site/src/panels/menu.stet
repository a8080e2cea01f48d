// The buttons in the top corner.
import icons { Icon }
import ../session
import ./toolbar { Choice }

pub view Menu() {
  <div class="panel menu" role="group" aria-label="Menu">
    <Choice
      label="Surveyor"
      tip="Let the surveyor lay the track"
      is_on={session.is_surveying}
      on.click={session.toggle_surveyor()}
    >
      <Icon name={icons.drafting_compass}/>
    </Choice>
  </div>
}
