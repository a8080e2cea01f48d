// The train on its track. Nothing outside this file can move a wagon, so the rules here hold
// whatever the player or the surveyor does.
import ./point { Point, are_close, collide, distance_squared, is_step }
import ./track { Track, is_in_the_way }

// The train may run on the first `opened` places. Any track beyond those is a draft, which is
// forecast like the rest. `engine` is the engine's place, and goes on counting in the far tunnel.
pub type Railway {
  pub readonly track: Track,
  pub readonly exit: Point,
  pub readonly opened: Size = 1,
  pub readonly engine: Size = 0,
}
  claim 0 < @opened <= @track.size()
  claim if @is_through() { @opened == @track.size() } else { @engine < @opened }
  claim @engine <= @opened + @track.wagons
  // The engine has never gone where a wagon was in its way.
  claim every place in 0..@opened { place > @engine or @track.forecasts[place] is none }

// The engine would reach `place` just as `wagon` was passing.
pub data Meeting { place: Size, wagon: Size }

pub fn Railway.new(entrance: Point, exit: Point, wagons: Size) -> Railway {
  Railway { track: Track(entrance, wagons), exit }
}

pub fn Railway.wagons(self) -> Size { @track.wagons }

// The end of the opened track.
pub fn Railway.railhead(self) -> Point { @track.at(@opened - 1) }

pub fn is_at_tunnel(point: Point, tunnel: Point) -> Bool {
  claim result == (distance_squared(point, tunnel) < 600 * 600 and point.z == tunnel.z)

  are_close(point, tunnel) and point.z == tunnel.z
}

pub fn Railway.is_through(self) -> Bool { is_at_tunnel(@railhead(), @exit) }

// Where a vehicle is, or none if it's in one of the tunnels.
pub fn Railway.position_of(self, vehicle: Size) -> Point? {
  place = @engine - vehicle
  if vehicle <= @wagons() and 0 <= place < @opened { @track.at(place) } else { none }
}

// A laid place, with its height and the vehicle that's on it.
pub data Reading { place: Size, height: Int, vehicle: Size? }

pub fn Railway.reading_at(self, place: Size) -> Reading {
  require place < @opened
  claim result.place == place and result.height == @track.atlas.points[place].z
  claim every vehicle: Size {
    (result.vehicle == vehicle)
      == (@engine - vehicle == place and @position_of(vehicle) == @track.at(place))
  }

  behind = @engine - place
  vehicle = if 0 <= behind <= @wagons() { some(Size(behind)) } else { none }
  Reading { place, height: @track.at(place).z, vehicle }
}

// ## Building
//
// Adding track never moves a vehicle. Taking it up can only back the whole train along it.

// Whether two railways have the same train and far tunnel, and the same first `size` places.
pub spec fn Railway.starts_like(self, other: Railway, size: Int) -> Bool {
  @exit == other.exit and @track.starts_like(other.track, size)
}

pub spec fn Railway.is_the_same_but_for_the_draft(self, other: Railway) -> Bool {
  @opened == other.opened and @engine == other.engine and @starts_like(other, @opened)
}

pub spec fn Railway.drafted(self) -> [Point] { @track.atlas.points[@opened..] }

// Adds a point to the draft. Returns false if the track refuses it, or if the line is finished.
pub fn Railway.draft(edit self, point: Point) -> Bool {
  claim result == old (not @is_through() and is_step(@track.at(@track.size() - 1), point))
  claim @is_the_same_but_for_the_draft(old self) and @starts_like(old self, old @track.size())
  claim every vehicle: Size { @position_of(vehicle) == (old self).position_of(vehicle) }

  not @is_through() and @track.lay(point)
}

// Erases all but the first `keep` points of the draft.
pub fn Railway.erase_draft(edit self, keep: Size = 0) {
  claim @is_the_same_but_for_the_draft(old self) and @starts_like(old self, @track.size())
  claim @track.size() == min(old @track.size(), @opened + keep)
  claim every vehicle: Size { @position_of(vehicle) == (old self).position_of(vehicle) }

  @track.take_up(@opened + keep)
}

// Lets the train onto the draft.
pub fn Railway.open_draft(edit self) {
  claim identical(self, Railway { ..old self, opened: old @track.size() })
  claim every vehicle: Size { @position_of(vehicle) == (old self).position_of(vehicle) }

  @opened = @track.size()
}

// Takes up all but the first `size` places, and backs the train off them.
pub fn Railway.take_up(edit self, size: Size) {
  require 0 < size <= @opened
  claim @opened == size == @track.size() and @starts_like(old self, size)

  // The train moves only if its engine was past the new railhead, and then just back to that.
  claim if old @engine < size {
    every vehicle: Size { @position_of(vehicle) == (old self).position_of(vehicle) }
  }

  claim @engine == if old @engine < size { old @engine } else { size - 1 }

  @track.take_up(size)
  @opened = size
  @engine = min(@engine, size - 1)
}

pub fn Railway.back_into_tunnel(edit self) {
  claim identical(self, Railway { ..old self, engine: 0 })

  @engine = 0
}

// ## Running

// The first place on the track or the draft where the engine would meet one of its own wagons.
// A railway doesn't know if its draft can be laid, so this counts a refused one too. For the
// meeting that the player is shown, which doesn't, see `Game.meeting`.
pub fn Railway.first_meeting_with_any_draft(self) -> Meeting? {
  spec points = @track.atlas.points
  claim @is_first_meeting_within(result, @track.size())
  claim if result is some(meeting) {
    meeting.place > @engine
      and is_in_the_way(points, @wagons(), meeting.place, meeting.wagon)
      and every wagon in 2..=meeting.place {
        if is_in_the_way(points, @wagons(), meeting.place, wagon) {
          distance_squared(points[meeting.place - meeting.wagon], points[meeting.place])
            <= distance_squared(points[meeting.place - wagon], points[meeting.place])
        }
      }
  }

  claim every place in 0..(result?.place else points.size) {
    every wagon in 2..=place { not is_in_the_way(points, @wagons(), place, wagon) }
  }

  for place in min(@engine + 1, @opened)..@track.size() {
    if @track.forecasts[place] is some(wagon) { return Meeting { place, wagon } }
  }

  none
}

// Whether this is the first forecast on the track's first `size` places, which doesn't depend on
// where the train is.
pub spec fn Railway.is_first_meeting_within(self, meeting: Meeting?, size: Int) -> Bool {
  end = meeting?.place else size
  (if meeting is some(named) { end < size and @track.forecasts[end] == named.wagon } else { true })
    and every place in 0..end { @track.forecasts[place] is none }
}

// Either will do for a crossing's times. A game leaves out its draft just when that's refused.
pub spec fn Railway.is_first_meeting_with_or_without_draft(self, meeting: Meeting?) -> Bool {
  @is_first_meeting_within(meeting, @opened) or @is_first_meeting_within(meeting, @track.size())
}

pub fn Railway.has_left(self) -> Bool {
  claim result
    == every vehicle in 0..=@wagons() { @position_of(vehicle) is none and vehicle <= @engine }
  claim if result { @is_through() }

  @engine - @wagons() >= @opened
}

// Where the engine comes to rest, unless the track changes: just short of a meeting, at the
// railhead, or so far into the far tunnel that the last wagon is in it too.
pub spec fn Railway.last_stop(self) -> Int {
  if @first_meeting_with_any_draft() is some(meeting) and meeting.place < @opened {
    return meeting.place - 1
  }

  if @is_through() { @opened + @wagons() } else { @opened - 1 }
}

pub fn Railway.can_advance(self) -> Bool {
  next = @engine + 1
  if next < @opened { @track.forecasts[next] is none } else { @is_through() and not @has_left() }
}

pub fn Railway.is_waiting_for_track(self) -> Bool {
  // The train has stopped, though it hasn't left, and the laid track has no meeting to stop it.
  claim result
    == (not @can_advance()
      and not @has_left()
      and every place in 0..@opened { @track.forecasts[place] is none })

  not @is_through() and @engine == @opened - 1
}

// Moves the whole train on by `steps` places, or as far as it can go.
pub fn Railway.advance(edit self, steps: Size) {
  claim identical(self, Railway { ..old self, engine: @engine })
  claim old @engine <= @engine <= old @engine + steps
  claim @engine == old @engine + steps or not @can_advance()
  claim @engine == min(old @engine + steps, (old self).last_stop())

  // Once the engine is in the far tunnel, nothing holds up the rest of the train.
  claim if old @engine >= @opened and steps >= @wagons() { @has_left() }

  for _ in 0..steps {
    if not @can_advance() { return }
    @engine += 1
  }
}

// How many wagons are still in the first tunnel, how many are in the valley, and how many have
// left.
pub data Census { waiting: Int, in_view: Int, gone: Int }

pub fn Railway.census(self) -> Census {
  claim result.waiting + result.in_view + result.gone == @wagons()
  claim result.waiting >= 0 and result.in_view >= 0 and result.gone >= 0
  claim every wagon in 1..=@wagons() {
    (@position_of(wagon) is not none) == (result.gone < wagon <= result.gone + result.in_view)
  }

  claim every wagon in 1..=@wagons() { (wagon <= result.gone) == (@engine - wagon >= @opened) }

  emerged = min(@engine, @wagons())
  gone = (@engine - @opened).clamp(0, @wagons())
  Census { waiting: @wagons() - emerged, in_view: emerged - gone, gone }
}

// The most wagons that were in view at once, as the engine came from the first tunnel to here.
pub spec fn Railway.most_in_view(self) -> Int { min(min(@engine, @opened), @wagons()) }

// ## What's true of every railway

// So many wagons really were in view at one moment of the run, and never more.
pub proof fn the_most_in_view_were_seen(railway: Railway, earlier: Railway) {
  require identical(earlier.track, railway.track) and earlier.opened == railway.opened
  require earlier.engine <= railway.engine
  claim earlier.census().in_view <= railway.most_in_view()
  claim if earlier.engine == min(railway.engine, railway.opened) {
    earlier.census().in_view == railway.most_in_view()
  }
}

// Two vehicles that aren't coupled to each other are six meters apart on the map, or five in
// height.
pub proof fn no_two_vehicles_collide(railway: Railway, ahead: Size, behind: Size) {
  claim if ahead + 2 <= behind
      and railway.position_of(ahead) is some(a)
      and railway.position_of(behind) is some(b) {
    not collide(b, a)
  }
}

// Each wagon is four meters from the vehicle ahead of it, and the slope between them is no steeper
// than 1 in 25.
pub proof fn wagons_keep_their_spacing(railway: Railway, ahead: Size, behind: Size) {
  claim if ahead + 1 == behind
      and railway.position_of(ahead) is some(a)
      and railway.position_of(behind) is some(b) {
    400 * 400 <= distance_squared(b, a) <= 403 * 403
      and 25 * (a.z - b.z) * 25 * (a.z - b.z) <= distance_squared(b, a)
  }

  if railway.position_of(ahead) is some(a) and railway.position_of(behind) is some(b) {
    step_is_gentle(b, a)
  }
}

proof fn step_is_gentle(from: Point, to: Point) {
  spec rise = to.z - from.z
  claim if is_step(from, to) { 25 * rise * 25 * rise <= distance_squared(from, to) }
}

// At each step, a wagon moves to just where the vehicle ahead of it was.
pub proof fn wagons_keep_their_order(before: Railway, after: Railway, ahead: Size, behind: Size) {
  require identical(after.track, before.track) and after.opened == before.opened
  require after.engine == before.engine + 1
  require ahead + 1 == behind <= before.wagons()
  claim after.position_of(behind) == before.position_of(ahead)
}

// The engine never stops short for nothing.
pub proof fn only_a_wagon_stops_the_engine(railway: Railway) {
  spec next = railway.engine + 1
  claim if next < railway.opened and not railway.can_advance() {
    railway.track.forecasts[next] is some(wagon)
      and is_in_the_way(railway.track.atlas.points, railway.wagons(), next, wagon)
  }
}
