// How long the train occupies a crossing. It moves one place in each second of the valley's time,
// so a count of places is also a count of seconds.
part of crossing

// Whether some vehicle is on either road when the engine is at this place.
spec fn Crossing.is_occupied(self, wagons: Int, engine: Int) -> Bool {
  0 <= engine - @first <= wagons or 0 <= engine - @second <= wagons
}

// `due` is free for now, and will be occupied after `wait` seconds.
pub type Occupancy = due(wait: Int, seconds: Int) | occupied(seconds: Int) | cleared

// When the crossing is next occupied and for how long, if the train keeps moving.
pub fn Crossing.occupancy(self, wagons: Size, engine: Size) -> Occupancy {
  require @first < @second
  claim match result {
    :due(wait, seconds) => wait > 0
      and (every time in 0..wait { not @is_occupied(wagons, engine + time) })
      and @stays_occupied(wagons, engine + wait, seconds)
    :occupied(seconds) => @stays_occupied(wagons, engine, seconds)
    :cleared => every time: Size { not @is_occupied(wagons, engine + time) }
  }

  // If the engine comes round before the tail has passed, the two spells run together.
  train = wagons + 1
  is_one_spell = @second <= @first + train
  is_first_spell = is_one_spell or engine < @first + train
  start = if is_first_spell { @first } else { @second }
  end = (if is_one_spell { @second } else { start }) + train
  if engine < start { return :due(start - engine, end - start) }
  if engine < end { :occupied(end - engine) } else { :cleared }
}

spec fn Crossing.stays_occupied(self, wagons: Int, engine: Int, seconds: Int) -> Bool {
  seconds > 0
    and (every time in 0..seconds { @is_occupied(wagons, engine + time) })
    and not @is_occupied(wagons, engine + seconds)
}

// ## With a meeting ahead

// A meeting stops the train for good, and leaves each crossing as it is then.
pub type Outlook =
  | free_for_good
  | due(wait: Int, seconds: Int)
  | due_for_good(wait: Int)
  | occupied(seconds: Int)
  | occupied_for_good
  | cleared

// What becomes of the crossing if the train keeps moving until a meeting stops it.
pub fn Crossing.outlook(self, railway: Railway, meeting: Meeting?) -> Outlook {
  require @first < @second
  proved require railway.is_first_meeting_with_or_without_draft(meeting)
  claim match result {
    :free_for_good => @is_always(railway, meeting, 0, false) and not @has_cleared(railway)
    :due(wait, seconds) => @is_until(railway, meeting, 0, wait, false)
      and @is_until(railway, meeting, wait, wait + seconds, true)
    :due_for_good(wait) =>
      @is_until(railway, meeting, 0, wait, false) and @is_always(railway, meeting, wait, true)
    :occupied(seconds) => @is_until(railway, meeting, 0, seconds, true)
    :occupied_for_good => @is_always(railway, meeting, 0, true)
    :cleared => @has_cleared(railway)
  }

  runs_for = (meeting?.place else Int.max_value()) - 1 - railway.engine
  match @occupancy(railway.wagons(), railway.engine) {
    :occupied(seconds) if seconds > runs_for => :occupied_for_good
    :occupied(seconds) => :occupied(seconds)
    :due(wait, _) if wait > runs_for => :free_for_good
    :due(wait, seconds) if wait + seconds > runs_for => :due_for_good(wait)
    :due(wait, seconds) => :due(wait, seconds)
    :cleared => :cleared
  }
}

// Whether it's occupied after this many seconds, by a train that goes as far as the meeting lets
// it.
spec fn Crossing.will_be_occupied(self, railway: Railway, meeting: Meeting?, time: Int) -> Bool {
  unhindered = railway.engine + time
  engine = if meeting is some(ahead) { min(unhindered, ahead.place - 1) } else { unhindered }
  @is_occupied(railway.wagons(), engine)
}

// Whether it's `occupied`, or else free, for just the seconds `from..end`.
spec fn Crossing.is_until(
  self,
  railway: Railway,
  meeting: Meeting?,
  from: Int,
  end: Int,
  occupied: Bool,
) -> Bool {
  from < end
    and (every time in from..end { @will_be_occupied(railway, meeting, time) == occupied })
    and @will_be_occupied(railway, meeting, end) != occupied
}

spec fn Crossing.is_always(
  self,
  railway: Railway,
  meeting: Meeting?,
  from: Int,
  occupied: Bool,
) -> Bool {
  every time: Size {
    time < from or @will_be_occupied(railway, meeting, time) == occupied
  }
}

spec fn Crossing.has_cleared(self, railway: Railway) -> Bool {
  railway.engine - railway.wagons() > @second
}

// ## Where the vehicles really are

// A road is a step long, and a vehicle is on it from when it has taken that step until the next.
spec fn Crossing.has_on_it(self, railway: Railway, vehicle: Size) -> Bool {
  place = railway.engine - vehicle
  (place == @first or place == @second) and railway.position_of(vehicle) == railway.track.at(place)
}

// A crossing is called occupied just when there's a vehicle on one of its roads.
pub proof fn occupied_means_a_vehicle_is_on_it(railway: Railway, crossing: Crossing) {
  require crossing.is_true_of(railway.track)
  claim (crossing.occupancy(railway.wagons(), railway.engine) is :occupied(_))
    == any vehicle: Size { crossing.has_on_it(railway, vehicle) }
}

// The outlook's times come true. `later` is the railway as `advance(time)` leaves it, if the train
// hasn't run out of track.
pub proof fn the_outlook_comes_true(
  railway: Railway,
  meeting: Meeting?,
  crossing: Crossing,
  time: Size,
  later: Railway,
) {
  require railway.is_first_meeting_with_or_without_draft(meeting)
    and crossing.is_true_of(railway.track)
  require identical(later.track, railway.track) and later.opened == railway.opened
  require later.engine == min(railway.engine + time, railway.last_stop())
  require railway.is_through()
    or railway.engine + time < railway.opened
    or (meeting is some(ahead) and ahead.place < railway.opened)

  claim crossing.will_be_occupied(railway, meeting, time)
    == any vehicle: Size { crossing.has_on_it(later, vehicle) }

  occupied_means_a_vehicle_is_on_it(later, crossing)
}
