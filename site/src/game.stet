// One game: a valley, the railway that's been built in it so far, and the valley's clock.
import shading { Vec2, vec2 }
import ./planning/piece { Fit, Piece }
import ./planning/way_out { WaysOut, ways_out }
import ./rules/crossing { Crossing, Occupancy, Outlook, are_the_crossings, refresh_crossings }
import ./rules/railway { Meeting, Railway, is_at_tunnel }
import ./valley { Valley, on_map }

part questions
part proofs/game

pub const train_length = 20_000
const starting_hour = 9.0

// `joints` has the place where each piece begins. `fit` is the draft's, and `crossings` and
// `meeting` include the draft if it can be laid. `progress` is how far the train has gone toward
// its next place, from 0 to 1. `layings` and `drafts` count the changes to the track, so that the
// picture can tell when it's out of date. `ways_out` takes too long to work out for each frame, so
// it's kept with the laid track.
pub type Game {
  pub readonly valley: Valley,
  pub readonly railway: Railway,
  pub readonly joints: List<Size> = [],
  pub readonly crossings: List<Crossing> = [],
  pub readonly meeting: Meeting? = none,
  pub readonly fit: Fit = :fits,
  pub readonly ways_out: WaysOut? = none,
  pub readonly progress: F64 = 0.0,
  pub readonly seconds: F64 = 0.0,
  pub readonly most_in_view: Int = 0,
  pub readonly layings: Int = 0,
  pub readonly drafts: Int = 0,
}
  claim @railway.wagons() == 20_000
  // The crossings and the meeting are never out of date.
  claim are_the_crossings(@crossings, @railway.track, 0, layable_size(@railway, @fit))
  claim @railway.is_first_meeting_within(@meeting, layable_size(@railway, @fit))
  // The ways out were tried on the very track that's laid now.
  claim (@ways_out is not none) == (@railway.opened > 20_000 and not @railway.is_through())
  claim if @ways_out is some(ways) {
    any tried: Railway {
      tried.opened == @railway.opened
        and @railway.starts_like(tried, tried.opened)
        and ways == ways_out(tried, @valley)
    }
  }
  // The laid track is cut into pieces, so Undo can take all of it up, a piece at a time.
  claim (@joints.first() else @railway.opened) == 1
  claim every joint in @joints { 0 < joint < @railway.opened }
  claim every later in 0..@joints.size {
    every earlier in 0..later { @joints[earlier] < @joints[later] }
  }
  // A train that has to wait isn't drawn partway into a wagon, or off the end of the track.
  claim @railway.can_advance() or @progress == 0.0
  // The record is for the run so far, on the track as it stands.
  claim @most_in_view == @railway.most_in_view()

// How many places the track would have if the player laid the draft.
fn layable_size(railway: Railway, fit: Fit) -> Size {
  if fit.is_refused() { railway.opened } else { railway.track.size() }
}

pub fn Game.new(take valley: Valley) -> Game {
  railway = Railway(valley.entrance.point(), valley.exit.point(), train_length)
  Game { valley, railway }
}

// The game that the page opens with: one coil, which the train is already pouring into.
pub fn Game.opening() -> Game {
  var game = Game(Valley.numbered(0))
  game.draft(Piece { shape: :coil(vec2(-470, -30), 190), grade: :climb })
  game.lay_draft()
  game.run(2400.0)
  game
}

// ## Building

pub spec fn Game.is_the_same_but_for_the_draft(self, other: Game) -> Bool {
  @railway.is_the_same_but_for_the_draft(other.railway)
    and identical(@valley, other.valley)
    and @joints == other.joints
    and identical((@progress, @seconds), (other.progress, other.seconds))
}

// Brings the crossings and the meeting up to date, after any change that's beyond the railhead. It
// can't be a method, since the game's claims don't hold until it's done.
inline fn refresh(
  edit crossings: List<Crossing>,
  edit meeting: Meeting?,
  railway: Railway,
  fit: Fit,
) {
  end = layable_size(railway, fit)
  refresh_crossings(edit crossings, railway.track, railway.opened, end)
  first = railway.first_meeting_with_any_draft()
  meeting = if first is some(found) and found.place < end { first } else { none }
}

// Shows what a piece would do, without letting the train onto it.
pub fn Game.draft(edit self, piece: Piece) {
  claim @is_the_same_but_for_the_draft(old self) and @drafts > old @drafts

  @fit = piece.draft_on(edit @railway, @valley)
  refresh(edit @crossings, edit @meeting, @railway, @fit)
  @drafts += 1
}

pub fn Game.erase_draft(edit self) {
  claim @is_the_same_but_for_the_draft(old self) and @drafts > old @drafts
  claim @draft_size() == 0 and @fit == :fits

  @railway.erase_draft()
  @fit = :fits
  refresh(edit @crossings, edit @meeting, @railway, @fit)
  @drafts += 1
}

pub fn Game.draft_size(self) -> Int { @railway.track.size() - @railway.opened }

pub fn Game.is_draft_through(self) -> Bool {
  is_at_tunnel(@railway.track.at(@railway.track.size() - 1), @railway.exit)
}

// There's no need for a way out until the laid track has room for the whole train.
fn ways_out_if_due(railway: Railway, valley: Valley) -> WaysOut? {
  if railway.opened <= train_length or railway.is_through() { return none }
  ways_out(railway, valley)
}

// Returns false if there's nothing worth laying. A piece that leads to a meeting may be laid, since
// the engine will stop short of it.
pub fn Game.lay_draft(edit self) -> ignorable Bool {
  claim result == old (@draft_size() > 0 and @fit is not :misses_tunnel(_))
  claim if not result { identical(self, old self) }

  // What's laid is just what was drafted, as one piece.
  claim identical(@railway.track, old @railway.track) and @railway.engine == old @railway.engine
  claim if result {
    @draft_size() == 0 and @joints == old @joints + [old @railway.opened]
  }

  claim if result { @layings > old @layings and @drafts > old @drafts }

  if layable_size(@railway, @fit) == @railway.opened { return false }
  @joints.push(@railway.opened)
  @railway.open_draft()
  @fit = :fits
  @ways_out = ways_out_if_due(@railway, @valley)
  @layings += 1
  @drafts += 1
  true
}

// Takes up the last piece, and any draft that goes on from it.
pub fn Game.undo(edit self) {
  claim if (old @joints).is_empty() { identical(self, old self) }
  claim identical(@valley, old @valley) and identical(@seconds, old @seconds)
  claim if (old @joints).last() is some(joint) {
    old @joints == @joints + [joint]
      and @railway.opened == joint == @railway.track.size()
      and @railway.starts_like(old @railway, joint)
      and @railway.engine == min(old @railway.engine, joint - 1)
      and @crossings == (old @crossings).filter(crossing => crossing.second < joint)
      and @fit == :fits
      and @layings > old @layings
      and @drafts > old @drafts
  }

  @railway.take_up(@joints.pop() else return)
  (@fit, @progress) = (:fits, 0.0)
  @most_in_view = @railway.census().in_view
  @ways_out = ways_out_if_due(@railway, @valley)
  @layings += 1
  refresh(edit @crossings, edit @meeting, @railway, @fit)
  @drafts += 1
}

// ## Running

// Lets some of the valley's time pass. The train moves one place each second, when it can.
pub fn Game.run(edit self, seconds: F64) {
  spec steps = (old @progress + seconds).to_int_clamped()
  claim @railway.engine == min(old @railway.engine + max(steps, 0), (old @railway).last_stop())
  claim identical(@railway.track, old @railway.track) and @railway.opened == old @railway.opened

  @seconds += seconds
  @progress += seconds
  for _ in 0..@progress.to_int_clamped() {
    @railway.advance(1)
    @most_in_view = max(@most_in_view, @railway.census().in_view)
  }

  @progress = if @railway.can_advance() { @progress - @progress.floor() } else { 0.0 }
}

// Whether every wagon has been in view at once, on this run.
pub fn Game.has_been_whole(self) -> Bool {
  claim result == (@railway.most_in_view() == 20_000)

  @most_in_view == train_length
}

// How many places lie between the engine and the railhead or a meeting.
pub fn Game.clear_track_ahead(self) -> Int {
  claim if not @railway.is_through() { result == @railway.last_stop() - @railway.engine }

  min(@meeting?.place else @railway.opened, @railway.opened) - 1 - @railway.engine
}

// Sends the train over the same track again.
pub fn Game.run_again(edit self) {
  claim @railway.engine == 0 and @progress == 0.0 and @most_in_view == 0 and @joints == old @joints
  claim identical(@railway.track, old @railway.track) and @railway.opened == old @railway.opened

  @railway.back_into_tunnel()
  (@progress, @most_in_view) = (0.0, 0)
}

// Puts the train where a run from the first tunnel to a laid place would, so a meeting on the way
// stops it short. The clock goes forward or back with it, even by part of a step.
pub fn Game.send_engine(edit self, place: Size) {
  require place < @railway.opened
  claim @railway.engine == min(place, (old @railway).last_stop()) and @progress == 0.0
  claim identical(
    @seconds,
    old @seconds + (F64(@railway.engine) - (F64(old @railway.engine) + old @progress)),
  )

  // Only a meeting keeps the engine from the place, and it never jumps one.
  claim @railway.engine
    == if @meeting is some(meeting) { min(place, meeting.place - 1) } else { place }
  claim not @railway.has_left()

  // Nothing changes but the train and the clock.
  claim identical(@railway.track, old @railway.track)
  claim @railway.opened == old @railway.opened and @railway.exit == old @railway.exit
  claim identical(self, Game {
    ..old self,
    railway: @railway,
    progress: @progress,
    seconds: @seconds,
    most_in_view: @most_in_view,
  })

  from = F64(@railway.engine) + @progress
  @railway.back_into_tunnel()
  @railway.advance(place)
  (@progress, @most_in_view) = (0.0, @railway.census().in_view)
  @seconds += F64(@railway.engine) - from
}

pub fn Game.hour(self) -> F64 { (starting_hour + @seconds / 3600.0) % 24.0 }
