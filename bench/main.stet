// Times a designer's working session, in three tasks. Name a task to run it alone.

import bend { Frame, Outline }
import ./session { Drag }

fn main() {
  chosen = Env.args()
  if chosen.is_empty() or chosen.has("headline") {
    bend_repeatedly("headline", session.headline(), drags: 200, moves: 500)
  }

  if chosen.is_empty() or chosen.has("poster") {
    bend_repeatedly("poster", session.poster(), drags: 60, moves: 5)
  }

  if chosen.is_empty() or chosen.has("points") { move_repeatedly(drags: 100, moves: 300) }
}

fn bend_repeatedly(name: Str, artwork: [Outline], drags: Size, moves: Size) {
  frame = Frame.around(artwork) else panic("the artwork has outlines")
  var curves = 0, folded = 0, folds = 0, strengths = 0.0
  start = Clock.monotonic()
  for seed in 0..drags {
    drag = Drag.new(frame, seed)
    for move in 0..moves {
      bent = bend.apply(artwork, drag.stack((F64(move) + 0.5) / F64(moves)))
      curves += bent.outlines.sum(outline => outline.segments.size)
      folded += Int(not bent.folds.is_empty())
      folds += bent.folds.size
      strengths += bent.safe_strength
    }
  }

  took = Clock.monotonic() - start
  segments = artwork.sum(outline => outline.segments.size)
  Console.print(
    "{name}: {artwork.size} outlines and {segments} segments, bent {drags * moves} times"
  )
  Console.print("  {curves} curves, {folds} folds in {folded} bends, safe strengths of {strengths}")
  report(took)
}

fn move_repeatedly(drags: Size, moves: Size) {
  frame = Frame { left: 0.0, top: 0.0, right: 1200.0, bottom: 800.0 }
  points = session.loose_points(frame, 10_000)
  var total = 0.0
  start = Clock.monotonic()
  for seed in 0..drags {
    drag = Drag.new(frame, seed)
    for move in 0..moves {
      moved = bend.move_points(points, drag.stack((F64(move) + 0.5) / F64(moves)))[move]
      total += moved.point.x + moved.point.y + moved.stretch.area()
    }
  }

  took = Clock.monotonic() - start
  Console.print("points: {points.size}, moved {drags * moves} times, for a checksum of {total}")
  report(took)
}

// Times go to the log, so that two builds print the same on standard output.
fn report(took: Duration) {
  _ = Stdout.flush()
  Log.line("  took {took.ms()} ms")
}
