// Finds a channel's highest or lowest value. It splits only the pieces that could beat the best
// value so far.
import ./bridge { Motion }
import ./ceiling { Side, ceiling }
import ./outline { Outline }
import ./point { Point }
import ./route { Route }
import ./tree { Piece, Tree, is_bounded }

pub data Extreme { tick: Int, value: F64 }

// The winner is the route's value that's farthest to this side, or the first of those that tie.
pub data Contest { route: Route, channel: Size, side: Side }

pub fn find(edit tree: Tree, contest: Contest) -> Extreme {
  proved require tree.outline.start() <= contest.route.low()
  proved require contest.route.high() <= tree.outline.last_tick() and contest.fits(tree.outline)

  claim identical(tree.outline, old tree.outline)
  claim contest.has_entry(result, tree.outline)
  claim if is_bounded(tree.outline) {
    every tick: Int { contest.is_settled(tick, result, tree.outline) }
  }

  route = contest.route
  var best = Extreme { tick: route.from, value: tree.find(route.from).values[contest.channel] }
  if route.from == route.to { return best }

  // These come first so that most gaps, and most of a slope, are beaten before they're split.
  (low, high) = route.gaps(tree.outline)
  contest.enter(tree.find(route.to), edit best)
  for position in low..high {
    invariant contest.has_entry(best, tree.outline)
    invariant contest.is_settled(route.from, best, tree.outline)
    invariant contest.is_settled(route.to, best, tree.outline)
    invariant every done in low..position {
      contest.is_settled(tree.outline.anchor(done).tick, best, tree.outline)
    }

    contest.enter(tree.outline.anchor(position), edit best)
  }

  for position in low..high + 1 {
    // The anchors stay settled, and so does every tick before this gap.
    invariant every other in low - 1..high + 1 {
      contest.is_settled(tree.outline.anchor(other).tick, best, tree.outline)
    }

    invariant every tick: Int {
      tick > tree.outline.anchor(position - 1).tick or contest.is_settled(tick, best, tree.outline)
    }

    search_gap(edit tree, tree.gap(position), contest, edit best)
  }

  best
}

// This finishes each depth before the next, which leaves a few hundred pieces at each. Following
// one piece all the way down would waste work on peaks that a coarser look rules out.
fn search_gap(edit tree: Tree, take gap: Piece, contest: Contest, edit best: Extreme) {
  proved require gap.is_of(tree.outline) and contest.fits(tree.outline)
  proved require contest.has_entry(best, tree.outline)

  claim identical(tree.outline, old tree.outline)
  claim contest.has_entry(best, tree.outline)
  claim every tick: Int {
    if is_inside(tick, old gap) or contest.is_settled(tick, old best, tree.outline) {
      contest.is_settled(tick, best, tree.outline)
    }
  }

  spec var longest = gap.right.tick - gap.left.tick
  var pieces: List<Piece> = [gap]
  while not pieces.is_empty() {
    decreases longest
    invariant every piece in pieces {
      piece.is_of(tree.outline) and piece.right.tick - piece.left.tick <= longest
    }

    // A tick that could still win is in one of the pieces that are left.
    invariant every tick: Int {
      if is_inside(tick, old gap) or contest.is_settled(tick, old best, tree.outline) {
        contest.is_settled(tick, best, tree.outline) or pieces.any(piece => is_inside(tick, piece))
      }
    }

    var halves = List<Piece>()
    spec wholes = pieces
    for done, piece in take pieces {
      invariant every tick: Int {
        if is_inside(tick, old gap) or contest.is_settled(tick, old best, tree.outline) {
          contest.is_settled(tick, best, tree.outline)
            or wholes[done..].any(whole => is_inside(tick, whole))
            or halves.any(half => is_inside(tick, half))
        }
      }

      if contest.is_open_in(piece, tree.outline.motion, best) {
        (earlier, later) = tree.halves(piece)
        contest.enter(later.left, edit best)
        halves.push(earlier)
        halves.push(later)
      }
    }

    pieces = halves
    spec longest -= 1
  }
}

fn Contest.enter(self, point: Point, edit best: Extreme) {
  proved require @channel < point.values.size

  value = point.values[@channel]
  if @route.has(point.tick) and @beats(@side.height(value), point.tick, best) {
    best = Extreme { tick: point.tick, value }
  }
}

// Says whether a tick inside the piece could beat the best. Only a piece that starts before the
// best can win a tie, which keeps a flat stretch from being read in full.
fn Contest.is_open_in(self, piece: Piece, motion: Motion, best: Extreme) -> Bool {
  proved require @channel < motion.volatilities.size
  proved require @channel < piece.left.values.size and @channel < piece.right.values.size

  if not @route.enters(piece) { return false }
  height = ceiling(motion, piece.left, piece.right, @channel, @side)
  @beats(height, @route.near_end(piece).tick, best)
}

fn Contest.beats(self, height: F64, tick: Int, best: Extreme) -> Bool {
  to_beat = @side.height(best.value)
  if @route.meets_first(tick, best.tick) { height >= to_beat } else { height > to_beat }
}

spec fn Contest.fits(self, outline: Outline) -> Bool { @channel < outline.motion.volatilities.size }

// It's one of the route's ticks, with the path's value there.
spec fn Contest.has_entry(self, entry: Extreme, outline: Outline) -> Bool {
  require @fits(outline)

  @route.has(entry.tick) and identical(entry.value, outline.point_at(entry.tick).values[@channel])
}

// This tick is off the route, or doesn't beat the best. That's only asked of a bounded path.
spec fn Contest.is_settled(self, tick: Int, best: Extreme, outline: Outline) -> Bool {
  require @fits(outline)

  not is_bounded(outline)
    or not (@route.low() <= tick <= @route.high()
      and @beats(@side.height(outline.point_at(tick).values[@channel]), tick, best))
}

spec fn is_inside(tick: Int, piece: Piece) -> Bool { piece.left.tick < tick < piece.right.tick }
