// Runs a long stack backward, where bounds are too loose to say which origins matter.
//
// A guide is a point of the artwork, with its place in each picture. Of a target's origins under a
// warp, it takes the one that's nearest to itself. So it leads back through the layer that it's on,
// with one step for each warp, however many other origins there are.

import ./formulas { Stage }
import ./origins
import ./shapes { Frame, Point }

const how_many = 1024

// Stepping down by this share of the frame spreads the guides evenly, with no two in a row or a
// column. So they can't all fall in step with a wave or with an arc's turns.
const golden = ((5.0).sqrt() - 1.0) / 2.0

// `pictures` has where each guide is before the first stage, and then after each one.
pub type Guides { stages: [Stage], pictures: List<List<Point>> }
  where pictures.size == stages.size + 1
    and every picture in pictures { picture.size == pictures[0].size }

pub fn Guides.over(frame: Frame, stages: [Stage]) -> Guides {
  starts = List.filled_by(how_many, i => {
    (across, down) = ((F64(i) + 0.5) / F64(how_many), (F64(i) + 0.5) * golden)
    Point(frame.x_at(across), frame.y_at(down - down.floor()))
  })

  var pictures: List<List<Point>> = [starts]
  for done, stage in stages {
    invariant every picture in pictures { picture.size == pictures[0].size }

    // A small push can pull a spike far out between the guides, so one branches off to its center.
    if stage is :push(push) and nearest(pictures[done], push.brush.center) is some(parent) {
      for i, edit picture in pictures {
        picture.push(if i == done { push.brush.center } else { picture[parent] })
      }
    }

    pictures.push(pictures[done].map(point => stage.move(point).point))
  }

  Guides { stages, pictures }
}

// A point, and the guides that have led to it.
type Party { point: Point, members: List<Size> }

spec fn Party.is_within(self, count: Int) -> Bool {
  every i in @members { i < count }
}

spec fn are_within(parties: [Party], count: Int) -> Bool {
  every party in parties { party.is_within(count) }
}

// The points that the guides lead to, all of which the stages take to the target.
pub fn Guides.origins(self, target: Point) -> List<Point> {
  everyone = Party { point: target, members: List.filled_by(@pictures[0].size, i => i) }
  var parties: List<Party> = [everyone]
  for done, stage in reverse @stages {
    invariant are_within(parties, @pictures[0].size)

    var earlier = List<Party>()
    for party in parties { step_back(party, stage, @pictures[done], edit earlier) }
    parties = earlier
  }

  parties.map(party => party.point)
}

// Guides that agree stay together, since finding origins is most of the work.
fn step_back(party: Party, stage: Stage, picture: [Point], edit earlier: List<Party>) {
  proved require party.is_within(picture.size) and are_within(earlier, picture.size)
  claim are_within(earlier, picture.size)

  var rest = copy party.members
  while rest.pop() is some(leader) {
    invariant are_within(earlier, picture.size) and every i in rest { i < picture.size }
    decreases rest.size

    found = origins.near(party.point, stage, picture[leader])
    choice = nearest(found, picture[leader]) else continue
    others = rest.filter(i => nearest(found, picture[i]) != choice)
    if not others.is_empty() { rest.retain(i => nearest(found, picture[i]) == choice) }
    earlier.push(Party { point: found[choice], members: rest + [leader] })
    rest = others
  }
}

// Returns its position. It passes over points that aren't finite.
inline fn nearest(points: [Point], to: Point) -> Size? {
  claim if result is some(best) { best < points.size }

  var best: Size? = none, least = F64.infinity()
  for i, point in points {
    gap = point.minus(to).length_squared()
    if gap < least { (best, least) = (i, gap) }
  }

  best
}
