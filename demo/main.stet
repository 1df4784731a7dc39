// Bends a headline in several ways, and prints the results as one SVG picture. The last row has a
// push that folds it, with the folds in red, and then the same push at its safe strength.

import bend { Bent, Frame, Options, Outline, Point, Warp }
import markup
import ./emblems
import ./letters

fn main() {
  headline = letters.headline()
  frame = Frame.around(headline) else panic("the headline has outlines")
  center = frame.center()
  flag = Warp.wave(pole_x: frame.left, wavelength: 260.0, amplitude: 20.0)
  tunnel = Warp.corners(
    frame,
    top_left: Point(0.0, -35.0),
    top_right: Point(360.0, 25.0),
    bottom_right: Point(360.0, 75.0),
    bottom_left: Point(0.0, 135.0),
  )

  stacks: List<(Text, List<Warp>)> = [
    ("Arc", [:arc(frame, degrees: 80.0)]),
    ("Flag", [flag]),
    ("Bulge", [:bulge(frame, amount: 0.7)]),
    ("Four corners", [tunnel]),
    ("Twist", [:twist(center, radius: 170.0, degrees: 55.0)]),
    ("Four corners, then a flag", [tunnel, flag]),
  ]

  var panels = List<Html>()
  for (title, warps) in stacks {
    panels.push(panel(panels.size, title, bend.apply(headline, warps)))
  }

  // A frame that's larger than the headline leaves a margin inside the badge.
  roomy = Frame { ..frame, top: frame.top - 12.0, bottom: frame.bottom + 12.0 }
  for (title, badge) in [("A shield", emblems.shield), ("A disc", emblems.disc)] {
    filled = bend.apply(headline, [:fill(roomy, badge, left: 100.0, right: 260.0)])
    panels.push(panel(panels.size, title, filled, behind: [badge]))
  }

  shove: List<Warp> = [:push(Point(150.0, 45.0), radius: 110.0, offset: Point(85.0, -45.0))]
  folded = bend.apply(headline, shove)
  panels.push(panel(panels.size, "A push that folds", folded))

  safe = bend.apply(headline, shove, Options { strength: folded.safe_strength })
  panels.push(panel(panels.size, "The same push at strength {safe.safe_strength}", safe))

  picture: Html = """
    <svg xmlns="http://www.w3.org/2000/svg" width="960" height="1250" font-family="sans-serif">
    <rect width="960" height="1250" fill="#fbf7ee"/>
    {panels}</svg>
    """

  Console.print(picture.text())
}

fn panel(position: Int, title: Str, bent: Bent, behind: [Outline] = []) -> Html {
  var marks = List<Html>()
  for fold in bent.folds {
    (x, y) = (fold.lands_at.x.to_fixed(3), fold.lands_at.y.to_fixed(3))
    marks.push("<circle cx='{x}' cy='{y}' r='1.6' fill='#e5322d'/>")
  }

  badges: List<Html> = behind.map(badge => "<path d='{path_data(badge)}' fill='#f2c14e'/>")
  curves = bent.outlines.sum(outline => outline.segments.size)
  """
    <g transform="translate({60 + 480 * (position % 2)} {60 + 250 * (position / 2)})">
    {badges}<path d="{bent.outlines.map(path_data).join(" ")}" fill="#1f3a5f"/>{marks}
    <text x="180" y="168" text-anchor="middle" font-size="14" fill="#6b6455">{title} ({curves} curves)</text>
    </g>

    """
}

fn path_data(outline: Outline) -> Text {
  var path = "M{pair(outline.start)}"
  for segment in outline.segments {
    path.add(match segment {
      :line(end) => "L{pair(end)}"
      :quadratic(control, end) => "Q{pair(control)} {pair(end)}"
      :cubic(first, second, end) => "C{pair(first)} {pair(second)} {pair(end)}"
    })
  }

  if outline.is_closed { path.add("Z") }
  path
}

fn pair(point: Point) -> Text { "{point.x.to_fixed(3)},{point.y.to_fixed(3)}" }
