// Times changes to a marked photo that's solved, and fails if one takes more than a quarter of the
// time of building and solving the changed photo afresh, or if the two answers differ.
//
//     stet build slow/strokes.stet -o tmp/strokes && tmp/strokes
import maxflow { Change, Edge, Network, Role, Solved }
import /test/support/shapes { Disc, central_disc, marked_photo, stroke }
import /test/support/timing { check_answer, check_time, timed }

const side = 700

data Photo { edges: List<Edge<Int>>, sources: List<Int>, sinks: List<Int> }

const large = central_disc(side)
const small = Disc { x: 620, y: 620, radius: 30 }

fn paint(pixels: [Int], role: Role) -> List<Change<Int>> {
  pixels.map(pixel => Change<Int>.set_role(pixel, role))
}

fn Photo.solved(self) -> Solved<Int> { Solved.new(Network.new(@edges, @sources, @sinks)) }

// `photo` has the batch's changes already made.
fn trial(title: Str, from: Solved<Int>, batch: [Change<Int>], photo: Photo) -> Solved<Int> {
  (solved, again) = timed(title, () => from.after(batch))
  (fresh, afresh) = timed("{title}, afresh", () => photo.solved().solution)
  check_answer(
    title,
    solved.solution.flow.value == fresh.flow.value
      and solved.solution.cut == fresh.cut
      and solved.solution.source_side == fresh.source_side,
  )
  check_time(title, again, most: afresh / 4)
  solved
}

fn main() {
  photo = Photo {
    edges: marked_photo(side, [large, small]),
    sources: stroke(side, large.x, large.y, 140),
    sinks: stroke(side, 0, 0, 140),
  }

  start = photo.solved()
  edge = start.solution.cut.edges[start.solution.cut.edges.size / 2]
  for (title, capacity) in [("widen a cut edge", 100), ("close a cut edge", 0)] {
    var changed = copy photo
    changed.edges[edge].capacity = capacity
    _ = trial(title, start, [:set_capacity(edge, capacity)], changed)
  }

  pixels = stroke(side, small.x, small.y, 10)
  with_stroke = Photo { ..photo, sources: photo.sources + pixels }
  marked = trial("add a stroke", start, paint(pixels, :source), with_stroke)
  _ = trial("erase it", marked, paint(pixels, :inner), photo)

  only_small = Photo { ..photo, sources: pixels }
  erasure = paint(photo.sources, :inner)
  _ = trial("erase the first stroke", marked, erasure, only_small)
}
