// The buttons along the bottom.
import icons { Icon }
import ../planning/piece { AimHeight }
import ../session
import ../session/pace { Pace }
import ../session/toolbox

pub view Toolbar() {
  <div class="toolbar">
    <Tools/>
    <Grades/>
    <Paces/>
  </div>
}

view Tools() {
  <div class="panel" role="group" aria-label="Tool">
    <Choice
      label="Coil"
      tip="Click for a spiral, or drag to size it"
      is_on={toolbox.tool_in_hand == :coil}
      on.click={toolbox.choose_tool(:coil)}
    >
      <Icon name={icons.shell}/>
    </Choice>
    <Choice
      label="Bridge"
      tip="Draw track that ramps only where the engine would meet a wagon. It may cross flat where the tail has cleared"
      is_on={toolbox.tool_in_hand == :bridge}
      on.click={toolbox.choose_tool(:bridge)}
    >
      <Icon name={icons.rainbow}/>
    </Choice>
    <Choice
      label="Flat"
      tip="Draw track that crosses on the flat"
      is_on={toolbox.tool_in_hand == :flat}
      on.click={toolbox.choose_tool(:flat)}
    >
      <Icon name={icons.train_track}/>
    </Choice>
    <Choice
      label="Look"
      tip="Drag the map, and point at crossings"
      is_on={toolbox.tool_in_hand == :look}
      on.click={toolbox.choose_tool(:look)}
    >
      <Icon name={icons.hand}/>
    </Choice>
    <button
      class="ghost"
      disabled={session.game.joints.is_empty()}
      data-tip="Take up the last piece"
      on.click={session.undo()}
    >
      <Icon name={icons.undo_2}/><span>"Undo"</span>
    </button>
  </div>
}

view Grades() {
  <div class="panel" role="group" aria-label="Grade">
    <Choice
      label="Descend"
      tip="Lose height, down to the ground"
      is_on={toolbox.grade == :descend}
      on.click={toolbox.choose_grade(:descend)}
    >
      <Icon name={icons.move_down_right}/>
    </Choice>
    <Choice
      label="Level"
      tip="Hold this height"
      is_on={toolbox.grade == :level}
      on.click={toolbox.choose_grade(:level)}
    >
      <Icon name={icons.move_right}/>
    </Choice>
    <Choice
      label="Climb"
      tip="Gain height, at 1 in 25 or gently in a coil"
      is_on={toolbox.grade == :climb}
      on.click={toolbox.choose_grade(:climb)}
    >
      <Icon name={icons.move_up_right}/>
    </Choice>
    <Choice
      label="Aim"
      tip="Rise or fall at 1 in 25 to a height, and hold it"
      is_on={toolbox.grade is :aim(_)}
      on.click={toolbox.choose_grade(:aim)}
    >
      <Icon name={icons.arrow_up_to_line}/>
    </Choice>
    if toolbox.grade is :aim(_) { <AimField/> }
  </div>
}

// The field holds text, so that its handler runs for any entry. It then shows the height again.
view AimField() {
  fn enter(text: Str) {
    number = text.trim().to_int() else return
    if AimHeight.of(number) is some(meters) { toolbox.set_aim_height(meters) }
  }

  <label class="aim" data-tip="Whole meters, from 1 to 300">
    <input
      inputmode="numeric"
      autocomplete="off"
      value="{toolbox.aim_height}"
      on.change={enter(value)}
    />
    <span>"Aim height"</span>
  </label>
}

view Paces() {
  <div class="panel" role="group" aria-label="Pace">
    for choice in Pace.all {
      <Choice
        label={choice.label}
        tip="How fast the valley's clock runs"
        is_on={pace.current == choice}
        on.click={pace.choose(choice)}
      >
        match choice {
          :paused => <Icon name={icons.pause}/>
          :slow => <Icon name={icons.snail}/>
          :brisk => <Icon name={icons.play}/>
          :headlong => <Icon name={icons.fast_forward}/>
        }
      </Choice>
    }
  </div>
}

// A button that's on or off. Its child is its icon.
pub view Choice(label: Str, tip: Str, is_on: Bool, on.click, children: view()) {
  <button class="ghost" aria-pressed={is_on} data-tip={tip} on.click={on.click()}>
    children()
    <span>{label}</span>
  </button>
}
