// Finds a channel's highest or lowest value. It splits only the pieces that could beat the best
// value so far.
import ./bridge { Motion, Point }
import ./ceiling { Side, ceiling }
import ./route { Route }
import ./tree { Piece, Tree }

pub data Extreme { tick: Int, value: F64 }

// The winner is the route's value that's farthest to this side, or the first of those that tie.
pub data Contest { route: Route, channel: Size, side: Side }

pub fn find(edit tree: Tree, contest: Contest) -> Extreme {
  route = contest.route
  var best = Extreme { tick: route.from, value: tree.find(route.from).values[contest.channel] }
  if route.from == route.to { return best }

  // These come first so that most gaps, and most of a slope, are beaten before they're split.
  (low, high) = route.gaps(tree.outline)
  contest.enter(tree.find(route.to), edit best)
  for position in low..high { contest.enter(tree.outline.anchor(position), edit best) }

  for position in low..high + 1 {
    search_gap(edit tree, tree.gap(position), contest, edit best)
  }

  best
}

// This finishes each depth before the next, which leaves a few hundred pieces at each. Following
// one piece all the way down would waste work on peaks that a coarser look rules out.
fn search_gap(edit tree: Tree, take gap: Piece, contest: Contest, edit best: Extreme) {
  var pieces: List<Piece> = [gap]
  while not pieces.is_empty() {
    var halves = List<Piece>()
    for piece in take pieces {
      if contest.is_open_in(piece, tree.outline.motion, best) {
        (earlier, later) = tree.halves(piece)
        contest.enter(later.left, edit best)
        halves.push(earlier)
        halves.push(later)
      }
    }

    pieces = halves
  }
}

fn Contest.enter(self, point: Point, edit best: Extreme) {
  value = point.values[@channel]
  if @route.has(point.tick) and @beats(@side.height(value), point.tick, best) {
    best = Extreme { tick: point.tick, value }
  }
}

// Says whether a tick inside the piece could beat the best. Only a piece that starts before the
// best can win a tie, which keeps a flat stretch from being read in full.
fn Contest.is_open_in(self, piece: Piece, motion: Motion, best: Extreme) -> Bool {
  if not @route.enters(piece) { return false }
  height = ceiling(motion, piece.left, piece.right, @channel, @side)
  @beats(height, @route.near_end(piece).tick, best)
}

fn Contest.beats(self, height: F64, tick: Int, best: Extreme) -> Bool {
  to_beat = @side.height(best.value)
  if @route.meets_first(tick, best.tick) { height >= to_beat } else { height > to_beat }
}
