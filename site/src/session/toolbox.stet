// The tool and the grade that the player has chosen.
import ../planning/piece { AimHeight, Grade }
import ../tools { Tool }
import ../valley { Valley }
import ./gaze
import ./stroke

// A grade as its button or its key names it, which leaves out Aim's height.
pub type GradeChoice = descend | level | climb | aim

var tool = Tool.coil

// Coils and lines each keep their own grade, since a line that climbs does it so much faster.
var coil_choice = GradeChoice.climb
var line_choice = GradeChoice.level

// They share the height that Aim makes for, and keep it while another grade is chosen.
pub var aim_height = height_of_far_tunnel(Valley.numbered(0))

// A passenger can't lay track.
pub live tool_in_hand = if gaze.is_riding { Tool.look } else { @tool }

pub live grade: Grade = match if @tool == :coil { @coil_choice } else { @line_choice } {
  :descend => :descend
  :level => :level
  :climb => :climb
  :aim => :aim(@aim_height)
}

pub fn choose_tool(chosen: Tool) {
  @tool = chosen
  stroke.ask_for_new_draft()
  if gaze.is_riding { gaze.see_whole_valley() }
}

pub fn choose_grade(chosen: GradeChoice) {
  if @tool == :coil { @coil_choice = chosen } else { @line_choice = chosen }
  stroke.ask_for_new_draft()
}

pub fn set_aim_height(meters: AimHeight) {
  @aim_height = meters
  stroke.ask_for_new_draft()
}

pub fn height_of_far_tunnel(valley: Valley) -> AimHeight { AimHeight(valley.exit.point().z / 100) }
