// The artwork and the warps of a designer's working session.

import bend { Frame, Outline, Point, Segment, Warp }
import random { Rng }
import ./font

pub fn headline() -> List<Outline> {
  font.set("every smart clown shows charm", Point(0.0, 100.0), em: 100.0)
}

pub fn poster(lines: Size = 100) -> List<Outline> {
  words = "mammoths smash ants hymns scan swans shams trash most stars swarm ".repeat(2)
  List.filled_by(lines, line => line).flat_map(line => {
    font.set(words[line % 60..][..59], Point(0.0, 28.0 * F64(line + 1)), em: 24.0)
  })
}

pub fn loose_points(frame: Frame, count: Size) -> List<Point> {
  var rng = random.new(1)
  List.filled_by(count, _ => inside(frame, edit rng))
}

// A stack of two to six kinds of warp, whose amounts follow a slider.
pub type Drag { frame: Frame, tools: List<Tool> }

type Kind = arc | wave | bulge | corners | twist | push

// The amount and the size are shares of what the designer might choose.
type Tool { kind: Kind, center: Point, size: F64, amount: F64, direction: Point }

pub fn Drag.new(frame: Frame, seed: Int) -> Drag {
  var rng = random.new(seed)
  tools = rng.sample(Kind.all, 2 + seed % 5).map(kind => {
    angle = 6.28 * rng.float()
    Tool {
      kind,
      center: inside(frame, edit rng),
      size: 0.4 + 0.6 * rng.float(),
      amount: (0.4 + 0.6 * rng.float()) * (if rng.chance(0.5) { 1.0 } else { -1.0 }),
      direction: Point(angle.cos(), angle.sin()),
    }
  })

  Drag { frame, tools }
}

// The slider goes from 0 to 1.
pub fn Drag.stack(self, slider: F64) -> List<Warp> {
  @tools.map(tool => tool.warp(@frame, tool.amount * (0.1 + 0.9 * slider)))
}

fn Tool.warp(self, frame: Frame, amount: F64) -> Warp {
  Frame { left, top, right, bottom } = frame
  (width, height) = (frame.width(), frame.height())
  radius = @size * 0.6 * (width * height).sqrt()
  match @kind {
    :arc => :arc(frame, degrees: 150.0 * min(1.0, width / height) * amount)
    :wave => :wave(pole_x: left, wavelength: 0.6 * @size * width, amplitude: 0.04 * width * amount)
    :bulge => :bulge(frame, 2.1 * amount)
    :corners => {
      pull = Point(0.2 * width * @direction.x, 0.5 * height * @direction.y).times(amount)
      :corners(
        frame,
        Point(left, top),
        Point(right, top).plus(pull),
        Point(right, bottom).minus(pull),
        Point(left, bottom),
      )
    }
    :twist => :twist(@center, radius, degrees: 120.0 * amount)
    :push => :push(@center, radius, offset: @direction.times(1.7 * radius * amount))
  }
}

fn inside(frame: Frame, edit rng: Rng) -> Point {
  Point(frame.left + frame.width() * rng.float(), frame.top + frame.height() * rng.float())
}

// Fills a badge of 20 curves, with a corner between each two.
pub fn scalloped_fill(frame: Frame) -> Warp {
  segments = List.filled_by(
    20,
    i => Segment.quadratic(on_oval(F64(i) + 0.5, 1.05), on_oval(F64(i + 1), 1.0)),
  )
  :fill(frame, Outline { start: on_oval(0.0, 1.0), segments, is_closed: true }, -370.0, 370.0)
}

fn on_oval(twentieths: F64, size: F64) -> Point {
  angle = (18.0 * twentieths).to_radians()
  Point(400.0 * size * angle.cos(), 150.0 * size * angle.sin())
}
