// What the picture and the panels ask of a game: where things are, and when crossings are occupied.
part of game

// ## Places on the map

// Where a vehicle is on the map, unless it's in a tunnel.
pub fn Game.spot_of(self, vehicle: Size) -> Vec2? {
  here = try @railway.position_of(vehicle)
  next = @railway.track.at(min(@railway.engine - vehicle + 1, @railway.opened - 1))
  on_map(here).mix(on_map(next), F32(@progress))
}

// The engine, or the last wagon once the engine has gone. With neither in view, it's the far
// tunnel.
pub fn Game.spot_to_ride(self) -> Vec2 {
  @spot_of(0) else @spot_of(train_length) else @valley.exit.at
}

// Where the two center lines cross.
pub fn Game.spot_of_crossing(self, crossing: Crossing) -> Vec2 {
  cut = crossing.cut(@railway.track)
  on_map(@railway.track.at(crossing.second - 1))
    .mix(on_map(@railway.track.at(crossing.second)), F32(cut.second) / F32(cut.parts))
}

// A flat crossing comes before any bridge on the same step, since its mark is the one that shows.
pub fn Game.crossing_near(self, at: Vec2, reach: F32) -> Crossing? {
  nearest = try @crossings.min_by(crossing => (@distance_to(crossing, at), not crossing.is_flat))
  if @distance_to(nearest, at) > reach { return none }
  @crossings
    .filter(crossing => crossing.second == nearest.second)
    .min_by(crossing => (not crossing.is_flat, @distance_to(crossing, at)))
}

fn Game.distance_to(self, crossing: Crossing, at: Vec2) -> F32 {
  (@spot_of_crossing(crossing) - at).length()
}

// ## A crossing's times

pub fn Game.occupancy_of(self, crossing: Crossing) -> Occupancy {
  claim result == crossing.occupancy(20_000, @railway.engine)

  crossing.occupancy(@railway.wagons(), @railway.engine)
}

pub fn Game.outlook_of(self, crossing: Crossing) -> Outlook { crossing.outlook(@railway, @meeting) }

// Whether a crossing's outlook gives a time, which stands still until more track is laid.
pub fn Game.is_time_held(self, crossing: Crossing) -> Bool {
  claim if result { @railway.is_waiting_for_track() }

  @railway.is_waiting_for_track()
    and @outlook_of(crossing) is :due(_, _) | :due_for_good(_) | :occupied(_)
}
