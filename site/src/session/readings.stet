// Whether the side view is open, and the laid place that's read off it.
import ../game { Game }

pub var shows_heights = false
pub var place: Size? = none

pub fn toggle_heights() { (@shows_heights, @place) = (not @shows_heights, none) }

// Reads the laid place that's nearest to this one.
pub fn read_nearest(near: Int, game: Game) { @place = Size(near.clamp(0, game.railway.opened - 1)) }

pub fn move(places: Int, game: Game) { read_nearest((@place else 0) + places, game) }

// A reading goes with its place, when the track is taken up from here on.
pub fn forget_from(taken_up: Size) {
  if @place is some(place) and place >= taken_up { @place = none }
}
