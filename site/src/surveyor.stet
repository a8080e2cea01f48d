// A surveyor who can carry on from wherever the player has got to. It has no special powers: it
// tries pieces that the player could have asked for, and lays the first that's forecast to be
// clear.
import math { tau }
import random
import shading { Vec2, direction, vec2 }
import ./game { Game, train_length }
import ./planning/piece { Grade, Piece }
import ./planning/route { angle_of, coil_capacity }
import ./planning/siting { room_among_rocks, room_among_track, smallest_coil }
import ./valley { on_map }

// The surveyor took up so many pieces, and then laid its own from the place `joint` on.
pub data Work { pieces_taken_up: Int, joint: Size }

// Takes up any track that leads to a meeting, and lays one piece. If it finds no way on, it returns
// none and leaves the track as it was.
pub fn lay_next_piece(edit game: Game, seed: Int) -> Work? {
  claim if result is none { game.is_the_same_but_for_the_draft(old game) }

  // Track that has no meeting is never taken up.
  claim if every place in 0..old game.railway.opened {
    (old game).railway.track.forecasts[place] is none
  } {
    game.railway.starts_like(old game.railway, old game.railway.opened)
  }

  claim if result is not none { game.meeting is none }
  claim if result is some(work) {
    game.joints.size == old game.joints.size - work.pieces_taken_up + 1
      and game.joints.last() == work.joint
  }

  game.erase_draft()

  // Pieces can't be put back, so they're taken up from a copy until a way on has been found.
  var trial = copy game, pieces_taken_up = 0
  while trial.meeting is not none {
    invariant if game.meeting is none { identical(trial, game) }
    invariant trial.draft_size() == 0 and trial.joints.size + pieces_taken_up == game.joints.size

    trial.undo()
    pieces_taken_up += 1
  }

  work = Work { pieces_taken_up, joint: trial.railway.opened }
  if not lay_first_clear_piece(edit trial, seed) { return none }
  game = trial
  work
}

fn lay_first_clear_piece(edit game: Game, seed: Int) -> Bool {
  claim game.railway.starts_like(old game.railway, old game.railway.opened)
  claim if result {
    game.meeting is none and game.joints == old game.joints + [old game.railway.opened]
  }

  missing = train_length + 1 - game.railway.opened
  for piece in if missing > 0 { coils(game, missing, seed) } else { runs_to_tunnel(game) } {
    invariant game.is_the_same_but_for_the_draft(old game)

    game.draft(piece)
    if game.fit == :fits and game.meeting is none { return game.lay_draft() }
  }

  false
}

// `floor` is the radius that the mountains leave, and `free` is how much of it has no track.
data Site { center: Vec2, floor: F32, free: F32 }

fn Site.at(center: Vec2, game: Game) -> Site {
  floor = min(room_among_rocks(center, game.railway, game.valley.land), room_by_exit(center, game))
  Site { center, floor, free: min(floor, room_among_track(center, game.railway)) }
}

// The last stretch has to be at the tunnel's height and can't bridge anything, so it's kept clear.
fn room_by_exit(center: Vec2, game: Game) -> F32 {
  exit = game.valley.exit
  (center - exit.at + direction(exit.inward) * 190).length() - 190
}

// Open ground is best. When there's little left, a coil is stacked over the others.
fn Site.radius(self) -> F32 {
  if @free >= 100 { @free } else { @floor }
}

fn Site.merit(self) -> F32 { @free + @floor / 20 }

fn coils(game: Game, missing: Int, seed: Int) -> List<Piece> {
  var dice = random.new(seed), sites = List<Site>()
  for _ in 0..90 {
    center = (vec2(F32(dice.float()), F32(dice.float())) * 2 - 1) * game.valley.land.reach * 0.8
    sites.push(Site.at(center, game))
  }

  // The biggest coil isn't always the prettiest, so each is held to a size of its own.
  widest = 175 + F32(dice.float()) * 85
  sites.retain(site => site.floor >= smallest_coil)
  sites.sort_by(site => -site.merit())
  sites[..min(sites.size, 20)].flat_map(
    site => coils_at(site.center, min(site.radius(), widest), game, missing)
  )
}

fn coils_at(center: Vec2, widest: F32, game: Game, missing: Int) -> List<Piece> {
  var radius = widest
  while radius > smallest_coil and coil_capacity(radius - 10) > F32(missing) { radius -= 10 }

  // A climbing coil gains a centimeter for each wagon. It shouldn't end far above the way out.
  summit = F32(game.railway.railhead().z) + coil_capacity(radius)
  grades: List<Grade> = if summit < F32(max(game.railway.exit.z + 3000, 9000)) {
    [:climb, :level]
  } else {
    [:level, :climb]
  }

  grades.map(grade => Piece { shape: :coil(center, radius), grade })
}

const waypoints_per_lap = 48

// The straight way comes first, and then longer and longer sweeps around the valley, which give
// room to gain or lose height.
fn runs_to_tunnel(game: Game) -> List<Piece> {
  oval = game.valley.land.reach * 0.62
  start = angle_of(on_map(game.railway.railhead()) / oval)
  var pieces = List<Piece>()
  for waypoints in 0..=3 * waypoints_per_lap by 8 {
    for turn in [tau, -tau] {
      through = List.filled_by(
        waypoints,
        k => direction(start + F32(turn) * F32(k + 4) / waypoints_per_lap) * oval,
      )
      pieces.push(Piece { shape: :to_tunnel(through) })
    }
  }

  pieces
}
