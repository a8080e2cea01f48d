// What the page says about a game.
import ./game { Game, train_length }
import ./planning/way_out { WayOut }
import ./rules/crossing { Crossing }
import ./rules/point { wagon_length }
import ./rules/railway { Meeting, Reading }
import ./tools { Tool }

pub fn duration(seconds: Int) -> Text {
  (hours, minutes) = (seconds / 3600, seconds / 60 % 60)
  if hours > 0 { return "{hours} h {minutes} min" }
  if minutes > 0 { "{minutes} min {seconds % 60} s" } else { "{seconds} s" }
}

fn whole_meters(centimeters: Int) -> Int { (centimeters + 50) / 100 }

pub fn height(centimeters: Int) -> Text { "{whole_meters(centimeters)} m" }

// Where one height is from another. Each is rounded first, so that the figures on the page add up.
fn difference(centimeters: Int, from: Int) -> Text {
  meters = whole_meters(centimeters) - whole_meters(from)
  if meters < 0 {
    "{-meters} m below"
  } else if meters > 0 {
    "{meters} m above"
  } else {
    "level with"
  }
}

// This rounds down, so that the track never seems long enough before it is.
pub fn length(steps: Int) -> Text {
  meters = steps * wagon_length / 100
  if meters < 1000 { "{meters} m" } else { "{meters / 1000}.{meters / 100 % 10} km" }
}

// An hour that should be on the minute may be a hair short, so it's rounded to a millisecond first.
pub fn time_of_day(hour: F64) -> Text {
  minutes = (hour * 3_600_000.0).round().to_int_clamped() / 60_000
  "{(minutes / 60 % 24).zero_pad(2)}:{(minutes % 60).zero_pad(2)}"
}

pub fn kind_of(crossing: Crossing) -> Text {
  if crossing.is_flat { "Flat crossing" } else { "Bridge, {height(crossing.gap)} over" }
}

// The times are those of a train that keeps moving, unless a meeting would stop it first.
pub fn occupancy(game: Game, crossing: Crossing) -> Text {
  match game.outlook_of(crossing) {
    :occupied_for_good => "Occupied for good"
    :occupied(seconds) => "Occupied for {duration(seconds)} more"
    :free_for_good => "Free, as the engine won't get here"
    :due_for_good(wait) => "Free for {duration(wait)}, then occupied for good"
    :due(wait, seconds) => "Free for {duration(wait)}, then occupied for {duration(seconds)}"
    :cleared => "The tail has passed"
  }
}

pub fn about_reading(reading: Reading) -> Text {
  place = "{length(reading.place)} along, {height(reading.height)} up"
  match reading.vehicle {
    none => place
    some(0) => "{place}, the engine"
    some(wagon) => "{place}, wagon {wagon.with_commas()}"
  }
}

pub type Tone = plain | good | warning | danger
pub data Advice { text: Text, tone: Tone = :plain }

// The one thing that the player most needs to know.
pub fn advice(game: Game, tool: Tool = :coil) -> Advice {
  // Why a draft can't be laid comes even before a meeting on the laid track.
  if game.meeting is some(meeting) and not game.fit.is_refused() {
    return Advice { text: about_meeting(game, meeting), tone: :danger }
  }

  if trouble_with_draft(game) is some(text) { return Advice { text, tone: :warning } }
  if game.draft_size() > 0 { return about_draft(game) }
  if game.railway.is_through() { return about_finished_line(game) }
  if game.ways_out is some(ways) {
    return about_way_out(game, if tool == :flat { ways.flat } else { ways.with_bridges })
  }

  missing = train_length + 1 - game.railway.opened
  Advice {
    text: "Lay track for {missing.with_noun("more wagon", "more wagons")}. {hint_for(tool)}",
  }
}

table hint_for(tool: Tool) -> Str {
  :coil            => "Click open ground for a coil."
  :bridge or :flat => "Drag to draw a line."
  :look            => "Choose Coil, Bridge or Flat."
}

fn about_meeting(game: Game, meeting: Meeting) -> Text {
  (wagon, wait) = (meeting.wagon.with_commas(), meeting.place - game.railway.engine)
  if meeting.place >= game.railway.opened {
    "The engine would meet wagon {wagon}. A bridge needs 125 m of run-up to clear it."
  } else if wait > 1 {
    "The engine will meet wagon {wagon} in {duration(wait)}. Undo, and cross at another height."
  } else {
    "The engine is waiting for its own wagon {wagon}, which is waiting for the engine. Undo to free them."
  }
}

fn trouble_with_draft(game: Game) -> Text? {
  match game.fit {
    :fits => none
    :hits_rock if game.draft_size() > 0 =>
      "The ground rises faster than 1 in 25, so the track stops short."
    :hits_rock if game.joints.is_empty() =>
      "Rock is too close to lay track that way. Try another way."
    :hits_rock =>
      "Rock is too close to lay track that way. Try another way, or undo the last piece."
    :misses_tunnel(by) if by < 0 =>
      "That arrives {height(max(-by, 100))} below the tunnel. Climb for longer first."
    :misses_tunnel(by) =>
      "That arrives {height(max(by, 100))} above the tunnel. Descend for longer first."
    :out_of_rails => "There aren't enough rails left for that."
  }
}

fn about_draft(game: Game) -> Advice {
  track = game.railway.track
  end = track.at(track.size() - 1)
  if not game.is_draft_through() {
    wagons = game.draft_size().with_noun("more wagon", "more wagons")
    ending = "{height(end.z)} up, {difference(end.z, game.railway.exit.z)} the far tunnel"
    return Advice { text: "Room for {wagons}, ending {ending}." }
  }

  // The engine can be in the far tunnel as the last wagon comes out, so it needs no place here.
  if track.size() >= train_length {
    return Advice { text: "This finishes the line.", tone: :good }
  }

  Advice {
    text: "This finishes the line, with room for only {track.size().with_commas()} wagons.",
    tone: :warning,
  }
}

fn about_way_out(game: Game, way: WayOut) -> Advice {
  room = "There's room for the whole train"
  trouble = match way {
    :clear => return Advice { text: "{room}. Now click the far tunnel.", tone: :good }
    :too_short(needed) => {
      gap = difference(game.railway.exit.z, game.railway.railhead().z)
      "the far tunnel is {gap}. That takes at least {length(needed)} of track. Undo, or draw a long line with Aim."
    }
    :blocked => "no straight way to the far tunnel. Draw a way round, or undo."
  }

  Advice { text: "{room}, but {trouble}", tone: :warning }
}

fn about_finished_line(game: Game) -> Advice {
  if game.railway.has_left() { return Advice { text: "The valley is quiet again." } }
  if game.railway.opened < train_length {
    return Advice {
      text: "The line is through, but it's shorter than the train. Undo to lay more.",
      tone: :warning,
    }
  }

  if not game.has_been_whole() {
    return Advice { text: "The line is through. Here it all comes.", tone: :good }
  }

  Advice { text: "The whole train has been in view. Now see it out.", tone: :good }
}
