// Finds a point of the artwork in the patch that a push flips, which can be far smaller than a cell
// of the grid.
//
// It tries spots under the push, and runs the earlier warps backward from each. So it takes no
// longer however small the push is, or however much those have stretched the artwork.
//
// Bounds on each picture rule out origins, but get looser with every warp. After many, they leave
// too many to search even if nothing is piled up, and then guides lead the way.

import ./bounds
import ./brushes { fall_along, steepest_distance }
import ./formulas { Push, Stage }
import ./guides { Guides }
import ./origins { most_layers }
import ./shapes { Frame, Point }

// In radii ahead of a push's center and beside it, in the order in which they flip as it gets
// stronger. They're an eighth apart, so there's one inside any circle that's a fifth across.
const spots = lattice()
  .filter(spot => spot.x > 0.0 and spot.length_squared() < 1.0)
  .sorted_by(spot => -fall_at(spot))

fn lattice() -> List<Point> {
  List.filled_by(8 * 15, i => Point(steepest_distance + F64(i % 8 - 3) / 8.0, F64(i / 8 - 7) / 8.0))
}

fn fall_at(spot: Point) -> F64 { fall_along(spot.x, 1.0 - spot.y * spot.y) }

// Returns a point of the frame that shows the fold of the stage at `index`. Returns none if that
// isn't a push, or if none of its spots shows one.
pub fn flipped_point(frame: Frame, stages: [Stage], index: Size) -> Point? {
  require index < stages.size

  :push(push) = stages[index] else return none
  if not flips(push, spots[0]) { return none }

  pictures = bounds.pictures(frame, stages[..index])
  ahead = push.offset.unit().times(1.0 / push.brush.scale)
  beside = Point(-ahead.y, ahead.x)
  var guides: Guides? = none
  for spot in spots {
    if not flips(push, spot) { break }
    target = push.brush.center.plus(ahead.times(spot.x)).plus(beside.times(spot.y))
    found = flipped_origin(target, pictures, stages, index) catch _ {
      if guides is none { guides = Guides.over(frame, stages[..index]) }
      (try guides).origins(target)
        .first_where(point => { may_hold(frame, point) and shows_fold(point, stages, index) })
    }

    if found is some(point) { return point }
  }

  none
}

fn flips(push: Push, spot: Point) -> Bool { push.length_in_radii() * fall_at(spot) >= 1.0 }

type TooMany {}

// Searches the points that reach the stage at `index` on the target, a layer at a time.
fn flipped_origin(target: Point, pictures: [Frame], stages: [Stage], index: Size) -> Point?
    fails TooMany {
  require index < stages.size, pictures.size == index + 1

  // Each is a point, and how many of the stages come before its picture.
  var waiting: List<(Point, Size)> = [(target, index)]
  for _ in 0..most_layers + index {
    // So each has a picture, and the claims that call this needn't assume that it returns.
    invariant every entry in waiting { entry.1 <= index }

    // Each arc may add as many again, so a long stack could fill the memory with them.
    if waiting.size > 3 * most_layers { break }

    (point, done) = try waiting.pop()
    if not may_hold(pictures[done], point) { continue }
    if done == 0 {
      if shows_fold(point, stages, index) { return point }
    } else {
      for origin in origins.of(point, stages[done - 1], pictures[done - 1]) {
        waiting.push((origin, done - 1))
      }
    }
  }

  fail TooMany {}
}

// A side that's NaN rules nothing out.
fn may_hold(picture: Frame, point: Point) -> Bool {
  Frame { left, top, right, bottom } = picture
  point.is_finite() and not (point.x < left or point.x > right or point.y < top or point.y > bottom)
}

// Whether the stage at `index` flips the point over, and the whole stack leaves it that way. An
// area that's NaN counts too, so that an overflow is sampled and isn't a missed fold.
pub fn shows_fold(point: Point, stages: [Stage], index: Size) -> Bool {
  var at = point, area = 1.0
  for i, stage in stages {
    moved = stage.move(at)
    if i == index and moved.stretch.area() > 0.0 { return false }
    (at, area) = (moved.point, area * moved.stretch.area())
  }

  not area > 0.0
}
