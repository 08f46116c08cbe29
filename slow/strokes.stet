// Times changes to a solved photo, and fails if one takes more than a quarter
// of the time of building and solving the changed photo afresh, or if the two answers differ.
//
//     stet build slow/strokes.stet -o tmp/strokes && tmp/strokes
import maxflow { Change, Edge, Network, Role, Solved }
import random
import /test/support/timing { check_answer, check_time, timed }

const side = 700

data Photo { edges: List<Edge<Int>>, sources: List<Int>, sinks: List<Int> }
data Disc { x: Int, y: Int, radius: Int }

const large = Disc { x: 350, y: 350, radius: 233 }
const small = Disc { x: 620, y: 620, radius: 30 }

fn Disc.has_on_rim(self, x: Int, y: Int) -> Bool {
  (((x - @x).pow(2) + (y - @y).pow(2)).isqrt() - @radius).abs() <= 1
}

// Each pixel is tied to its four neighbors, and only weakly on the rim of a disc.
fn ties() -> List<Edge<Int>> {
  var rng = random.new(1), edges = List<Edge<Int>>()
  for y in 0..side {
    for x in 0..side {
      is_weak = large.has_on_rim(x, y) or small.has_on_rim(x, y)
      for (other_x, other_y) in [(x - 1, y), (x, y - 1)] {
        if other_x < 0 or other_y < 0 { continue }
        (pixel, other) = (y * side + x, other_y * side + other_x)
        capacity = if is_weak { 1 } else { rng.between(50, 100) }
        edges.push(Edge { from: pixel, to: other, capacity })
        edges.push(Edge { from: other, to: pixel, capacity })
      }
    }
  }

  edges
}

fn stroke(x: Int, y: Int, length: Int) -> List<Int> {
  List.filled_by(length, at => y * side + x + at)
}

fn paint(pixels: [Int], role: Role) -> List<Change<Int>> {
  pixels.map(pixel => Change<Int>.set_role(pixel, role))
}

fn Photo.solved(self) -> Solved<Int> { Solved.new(Network.new(@edges, @sources, @sinks)) }

// `photo` has the batch's changes already made.
fn trial(title: Str, from: Solved<Int>, batch: [Change<Int>], photo: Photo) -> Solved<Int> {
  (solved, again) = timed(title, () => from.after(batch))
  (fresh, afresh) = timed("{title}, afresh", () => photo.solved().solution)
  check_answer(
    title,
    solved.solution.flow.value == fresh.flow.value
      and solved.solution.cut == fresh.cut
      and solved.solution.source_side == fresh.source_side,
  )
  check_time(title, again, most: afresh / 4)
  solved
}

fn main() {
  photo = Photo { edges: ties(), sources: stroke(large.x, large.y, 140), sinks: stroke(0, 0, 140) }
  start = photo.solved()
  edge = start.solution.cut.edges[start.solution.cut.edges.size / 2]
  for (title, capacity) in [("widen a cut edge", 100), ("close a cut edge", 0)] {
    var changed = copy photo
    changed.edges[edge].capacity = capacity
    _ = trial(title, start, [:set_capacity(edge, capacity)], changed)
  }

  pixels = stroke(small.x, small.y, 10)
  with_stroke = Photo { ..photo, sources: photo.sources + pixels }
  marked = trial("add a stroke", start, paint(pixels, :source), with_stroke)
  _ = trial("erase it", marked, paint(pixels, :inner), photo)

  only_small = Photo { ..photo, sources: pixels }
  erasure = paint(photo.sources, :inner)
  _ = trial("erase the first stroke", marked, erasure, only_small)
}
