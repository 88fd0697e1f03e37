// The ticks that a search goes through, and their order.
import ./outline { Outline }
import ./point { Point }
import ./tree { Piece }

// It includes both ticks, and goes backward if `to` is the earlier.
pub data Route { from: Int, to: Int }

pub fn Route.is_forward(self) -> Bool { @from <= @to }
pub fn Route.low(self) -> Int { min(@from, @to) }
pub fn Route.high(self) -> Int { max(@from, @to) }
pub fn Route.has(self, tick: Int) -> Bool { @low() <= tick <= @high() }

pub fn Route.meets_first(self, tick: Int, other: Int) -> Bool {
  if @is_forward() { tick < other } else { tick > other }
}

// Says whether the route has a tick that's strictly between a piece's ends.
pub fn Route.enters(self, piece: Piece) -> Bool {
  piece.left.tick < @high() and @low() < piece.right.tick and piece.left.tick + 1 < piece.right.tick
}

pub fn Route.near_end(self, piece: Piece) -> read Point {
  if @is_forward() { piece.left } else { piece.right }
}

pub fn Route.far_end(self, piece: Piece) -> read Point {
  if @is_forward() { piece.right } else { piece.left }
}

// Returns the first and last positions of the gaps between anchors that the route goes through.
pub fn Route.gaps(self, outline: Outline) -> (Size, Size) {
  proved require outline.start() <= @low() < @high() <= outline.last_tick()

  claim 1 <= result.0 <= result.1 < outline.anchor_count()
  claim outline.anchor(result.0 - 1).tick <= @low() and @high() <= outline.anchor(result.1).tick

  (outline.first_anchor_from(@low() + 1), outline.first_anchor_from(@high()))
}
