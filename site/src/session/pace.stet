// How fast the valley's clock runs.

// `speed` is how many of the valley's seconds pass in each of ours.
pub table Pace | label: Str | speed: F64 {
  paused       | "Pause"    | 0.0
  slow         | "5×"       | 5.0
  brisk        | "100×"     | 100.0
  headlong     | "700×"     | 700.0
}

type RunningPace = Pace where it != :paused

// A pause keeps the pace that last ran, to resume at.
var last_running: RunningPace = :brisk
pub var is_paused = false
pub live current = if @is_paused { Pace.paused } else { @last_running }

pub fn choose(chosen: Pace) {
  @is_paused = chosen == :paused
  if chosen != :paused { @last_running = chosen }
}

pub fn toggle_pause() { @is_paused = not @is_paused }
