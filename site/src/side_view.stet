// The line as it's seen from the side: where each part of it goes, in the side view's pixels.
import shading { Rgb, Vec2, vec2 }
import ./game { Game }
import ./picture/wagons { paint_of, wagons_per_rake }
import ./valley { centimeters, on_map }

// The margins have the scales' numbers, and whatever part of a mark overhangs the plot.
pub const top_left_margin = vec2(42, 7)
pub const bottom_right_margin = vec2(10, 13)

// How far along the plot a pixel is, from 0 at the first tunnel to 1 at the end of any draft.
pub fn share_along(x: F32, width: F32) -> F32 {
  (x - top_left_margin.x) / (width - top_left_margin.x - bottom_right_margin.x)
}

// A picture of this `size` shows so many `steps`, and the heights from `lowest` to `highest`.
pub data Plot { size: Vec2, steps: Int, lowest: Int, highest: Int }

fn Plot.room(self) -> Vec2 {
  (@size - top_left_margin - bottom_right_margin).max(vec2(1, 1))
}

pub fn Plot.pixel_of(self, place: Int, height: Int) -> Vec2 {
  share = vec2(F32(place) / F32(max(@steps, 1)), F32(@highest - height) / F32(@highest - @lowest))
  top_left_margin + share * @room()
}

// So many places in a row are all within a pixel of each other.
fn Plot.stride(self) -> Size { (F32(@steps) / @room().x).to_int_clamped(1, 1_000_000) }

fn Plot.line(self, heights: [Int], first: Size, last: Size) -> List<Vec2> {
  outline(heights, first, last, @stride()).map(place => @pixel_of(place, heights[place]))
}

// The places that are worth drawing: both ends, and the lowest and the highest of each stride.
fn outline(heights: [Int], first: Size, last: Size, stride: Size) -> List<Size> {
  require first <= last < heights.size and stride > 0
  claim result.first() == first and result.last() == last
  claim every at in 1..result.size { result[at - 1] <= result[at] }

  // No peak or dip is lost: each place has one near it that's as high, and one that's as low.
  claim every place in first..=last { is_spanned(heights, result, place, stride) }

  var kept: List<Size> = [first], from = first
  while from <= last {
    invariant every near in kept { near <= last }

    end = min(from + stride, last + 1)
    (low, high) = extremes(heights, from, end)
    kept += [min(low, high), max(low, high)]
    from = end
  }

  kept + [last]
}

spec fn is_spanned(heights: [Int], kept: [Size], place: Int, stride: Int) -> Bool {
  (any near in kept {
    (near - place).abs() < stride and heights[near] >= heights[place]
  })
    and any near in kept {
      (near - place).abs() < stride and heights[near] <= heights[place]
    }
}

// The places of the lowest and the highest.
fn extremes(heights: [Int], from: Size, end: Size) -> (Size, Size) {
  require from < end <= heights.size
  claim from <= result.0 < end and from <= result.1 < end
  claim every place in from..end { heights[result.0] <= heights[place] <= heights[result.1] }

  var low = from, high = from
  for place in from..end {
    if heights[place] < heights[low] { low = place }
    if heights[place] > heights[high] { high = place }
  }

  (low, high)
}

// The heights of the track and of the ground under it, at each place. Measuring the ground is slow,
// so they're kept from frame to frame, with the game's counts when they were measured.
pub type SideView { track: List<Int> = [], ground: List<Int> = [], layings: Int, drafts: Int }

pub fn SideView.new(game: Game) -> SideView {
  var side = SideView { layings: game.layings, drafts: game.drafts }
  side.measure(game, from: 0)
  side
}

pub fn SideView.update(edit self, game: Game) {
  if @drafts == game.drafts { return }
  @measure(game, from: if @layings == game.layings { game.railway.opened } else { 0 })
  (@layings, @drafts) = (game.layings, game.drafts)
}

fn SideView.measure(edit self, game: Game, from: Size) {
  @track.truncate(from)
  @ground.truncate(from)
  for point in game.railway.track.atlas.points[from..] {
    @track.push(point.z)
    @ground.push(centimeters(game.valley.land.height(on_map(point))))
  }
}

// A stretch of the train that's drawn in one color.
pub data Band { line: List<Vec2>, paint: Rgb }

// `roads` are those of the flat crossings. `far_tunnel` and `aim` are the left ends of level lines.
pub data Figure {
  plot: Plot,
  ground: List<Vec2>,
  laid: List<Vec2>,
  draft: List<Vec2>,
  train: List<Band>,
  engine: Vec2?,
  roads: List<Vec2>,
  meeting: Vec2?,
  far_tunnel: Vec2,
  aim: Vec2?,
  reading: Vec2?,
}

// `aim` is in centimeters, like the other heights.
pub fn SideView.figure(self, game: Game, size: Vec2, aim: Int?, place_read: Size?) -> Figure {
  (railway, last) = (game.railway, @track.size - 1)
  (deepest, summit) = (extremes(@ground, 0, last + 1).0, extremes(@track, 0, last + 1).1)
  highest = max(max(@track[summit], railway.exit.z), aim else 0)
  plot = Plot { size, steps: last, lowest: min(@ground[deepest], 0), highest }
  Figure {
    plot,
    ground: plot.line(@ground, 0, last),
    laid: plot.line(@track, 0, railway.opened - 1),
    draft: if game.draft_size() > 0 { plot.line(@track, railway.opened - 1, last) } else { [] },
    train: @train(game, plot),
    engine: if railway.engine < railway.opened { @pixel_at(railway.engine, plot) } else { none },
    roads: @roads(game, plot),
    meeting: game.meeting.map(meeting => @pixel_at(meeting.place, plot)),
    far_tunnel: plot.pixel_of(0, railway.exit.z),
    aim: aim.map(height => plot.pixel_of(0, height)),
    reading: place_read.map(place => @pixel_at(place, plot)),
  }
}

fn SideView.pixel_at(self, place: Size, plot: Plot) -> Vec2 { plot.pixel_of(place, @track[place]) }

// A band is whole rakes, and a few pixels long. It keeps its wagons, so it doesn't flicker.
fn SideView.train(self, game: Game, plot: Plot) -> List<Band> {
  railway = game.railway
  wagons = (3 * plot.stride()).ceil_div(wagons_per_rake) * wagons_per_rake
  var bands = List<Band>()
  for band in 0..railway.wagons().ceil_div(wagons) {
    (front, back) = (band * wagons, min((band + 1) * wagons, railway.wagons()))
    (first, last) = (max(railway.engine - back, 0), min(railway.engine - front, railway.opened - 1))
    if first < last {
      bands.push(Band { line: plot.line(@track, first, last), paint: paint_of(F32(front)) })
    }
  }

  bands
}

// Coils that weave can have thousands, so those that fall on the same pixel are drawn once.
fn SideView.roads(self, game: Game, plot: Plot) -> List<Vec2> {
  var roads = Map<(Int, Int), Vec2>()
  for crossing in game.crossings {
    if not crossing.is_flat { continue }
    for place in [crossing.first, crossing.second] {
      at = @pixel_at(place, plot)
      roads[(at.x.to_int_clamped(), at.y.to_int_clamped())] = at
    }
  }

  roads.values()
}
