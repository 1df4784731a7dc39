// A small font of lines and quadratic curves, like a TrueType font's, and text that's set in it.

import bend { Outline, Point, Segment }

// Each letter has its width and its outlines, in an em of 100 whose baseline is at 0. An outline is
// a list of steps, where two numbers make a line and four make a curve. Its first step is its
// start.
table glyph(letter: u8) -> (F64, Str) {
  'a'  => (58.0, "43 -6, 37 1 25 1, 16 1 11 -4, 6 -8 6 -16, 6 -24 12 -28, 18 -32 30 -32, 43 -32, 43 -40 39 -44, 35 -47 28 -47, 19 -47 10 -43, 10 -51, 20 -55 29 -55, 40 -55 46 -49, 52 -43 52 -31, 52 0, 43 0; 43 -25, 31 -25, 22 -25 18 -23, 15 -21 15 -16, 15 -6 27 -6, 34 -6 39 -11, 43 -16 43 -25")
  'c'  => (53.0, "48 -52, 48 -44, 41 -48 33 -48, 24 -48 20 -42, 15 -37 15 -27, 15 -17 20 -12, 24 -6 33 -6, 41 -6 48 -10, 48 -2, 41 1 32 1, 20 1 13 -6, 5 -14 5 -27, 5 -40 13 -48, 20 -56 33 -56, 41 -56 48 -52")
  'e'  => (60.0, "56 -25, 15 -25, 15 -16 20 -11, 25 -6 34 -6, 44 -6 54 -11, 54 -3, 44 1 33 1, 20 1 13 -6, 5 -14 5 -27, 5 -40 13 -48, 20 -56 32 -56, 43 -56 50 -49, 56 -42 56 -30; 47 -32, 47 -39 43 -44, 39 -48 32 -48, 25 -48 20 -44, 16 -40 15 -32")
  'h'  => (62.0, "55 0, 46 0, 46 -33, 46 -40 43 -44, 40 -48 34 -48, 27 -48 22 -44, 18 -39 18 -31, 18 0, 9 0, 9 -76, 18 -76, 18 -46, 25 -56 36 -56, 45 -56 50 -50, 55 -44 55 -33")
  'l'  => (28.0, "9 -76, 18 -76, 18 0, 9 0")
  'm'  => (96.0, "52 -44, 59 -56 71 -56, 79 -56 84 -50, 89 -44 89 -33, 89 0, 80 0, 80 -33, 80 -48 69 -48, 62 -48 58 -44, 53 -39 53 -31, 53 0, 44 0, 44 -33, 44 -48 33 -48, 26 -48 22 -44, 18 -39 18 -31, 18 0, 9 0, 9 -55, 18 -55, 18 -46, 24 -56 35 -56, 48 -56 52 -44")
  'n'  => (62.0, "55 0, 46 0, 46 -33, 46 -40 43 -44, 40 -48 34 -48, 27 -48 22 -44, 18 -39 18 -31, 18 0, 9 0, 9 -55, 18 -55, 18 -46, 25 -56 36 -56, 45 -56 50 -50, 55 -44 55 -33")
  'o'  => (60.0, "30 -56, 42 -56 49 -48, 55 -41 55 -27, 55 -14 49 -6, 42 1 30 1, 18 1 12 -6, 5 -14 5 -27, 5 -41 12 -48, 18 -56 30 -56; 30 -48, 23 -48 19 -43, 15 -37 15 -27, 15 -17 19 -12, 23 -6 30 -6, 37 -6 42 -12, 46 -17 46 -27, 46 -37 42 -43, 37 -48 30 -48")
  'r'  => (41.0, "41 -46, 38 -48 34 -48, 26 -48 22 -43, 18 -38 18 -29, 18 0, 9 0, 9 -55, 18 -55, 18 -46, 24 -56 36 -56, 41 -55")
  's'  => (52.0, "44 -53, 44 -45, 36 -48 27 -48, 15 -48 15 -40, 15 -37 17 -35, 20 -33 29 -31, 39 -29 43 -26, 47 -22 47 -15, 47 -7 41 -3, 35 1 25 1, 16 1 5 -2, 5 -11, 15 -6 25 -6, 38 -6 38 -15, 38 -18 35 -20, 33 -22 23 -24, 14 -26 10 -29, 6 -33 6 -40, 6 -48 11 -52, 17 -56 27 -56, 36 -56 44 -53")
  't'  => (39.0, "18 -70, 18 -55, 37 -55, 37 -48, 18 -48, 18 -18, 18 -8 28 -8, 37 -8, 37 0, 28 0, 17 0 13 -4, 9 -8 9 -18, 9 -48, 3 -48, 3 -55, 9 -55, 9 -70")
  'v'  => (58.0, "3 -55, 12 -55, 30 -9, 47 -55, 56 -55, 36 0, 24 0")
  'w'  => (80.0, "4 -55, 13 -55, 24 -12, 36 -55, 46 -55, 57 -12, 69 -55, 78 -55, 63 0, 53 0, 41 -45, 29 0, 19 0")
  'y'  => (58.0, "32 5, 28 15 25 18, 21 21 15 21, 8 21, 8 13, 13 13, 20 13 23 4, 25 0, 3 -55, 12 -55, 30 -12, 47 -55, 56 -55")
  else => (30.0, "")
}

// Sets one line of text, whose baseline starts at the origin.
pub fn set(text: Str, origin: Point, em: F64) -> List<Outline> {
  var outlines = List<Outline>(), pen = origin
  for letter in text.bytes {
    (width, paths) = glyph(letter)
    for path in paths.split(';') {
      if not path.is_empty() { outlines.push(outline(path, pen, em / 100.0)) }
    }

    pen.x += width * em / 100.0
  }

  outlines
}

fn outline(path: Str, pen: Point, scale: F64) -> Outline {
  steps = path.split(',').map(step => points(step).map(point => pen.plus(point.times(scale))))
  segments = steps[1..].map(step => {
    if step.size == 1 { Segment.line(step[0]) } else { Segment.quadratic(step[0], step[1]) }
  })

  Outline { start: steps[0][0], segments, is_closed: true }
}

fn points(step: Str) -> List<Point> {
  numbers = step.words().map(word => word.to_float() else panic("the font has only numbers"))
  numbers.chunks(2).map(pair => Point(pair[0], pair[1]))
}
