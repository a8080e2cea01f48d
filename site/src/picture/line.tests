import ../rules/point { Point }
import ../rules/track { Track }
import ./rails { spans_of }

fn layer_at(z: Int, is_vehicle: Bool) -> Layer {
  Layer { span: spans_of(Track(Point { x: 0, y: 0, z }, 1), 0, 0)[0], is_vehicle }
}

type Height = Int where 0 <= it <= 30_000

test "a vehicle is drawn under a deck that's 5 m above it, and over one that's any lower" (
  z: Height,
) {
  vehicle = layer_at(z, is_vehicle: true).height()
  expect layer_at(z + 499, is_vehicle: false).height() < vehicle
  expect vehicle < layer_at(z + 500, is_vehicle: false).height()
}
