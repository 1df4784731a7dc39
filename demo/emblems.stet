// Badges to fill, whose centers are at (180, 45).

import bend { Outline, Point }

// It's from 90 to 270 across, with a corner in the middle of each edge.
pub const shield = Outline {
  start: Point(90.0, -30.0),
  segments: [
    :quadratic(Point(145.0, -25.0), Point(180.0, -48.0)),
    :quadratic(Point(215.0, -25.0), Point(270.0, -30.0)),
    :line(Point(270.0, 40.0)),
    :quadratic(Point(265.0, 105.0), Point(180.0, 140.0)),
    :quadratic(Point(95.0, 105.0), Point(90.0, 40.0)),
  ],
  is_closed: true,
}

// It's from 85 to 275 across.
pub const disc = Outline {
  start: Point(180.0, -50.0),
  segments: [
    :cubic(Point(232.5, -50.0), Point(275.0, -7.5), Point(275.0, 45.0)),
    :cubic(Point(275.0, 97.5), Point(232.5, 140.0), Point(180.0, 140.0)),
    :cubic(Point(127.5, 140.0), Point(85.0, 97.5), Point(85.0, 45.0)),
    :cubic(Point(85.0, -7.5), Point(127.5, -50.0), Point(180.0, -50.0)),
  ],
  is_closed: true,
}
