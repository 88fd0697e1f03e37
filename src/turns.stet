// The order in which channels are taken, when a matrix is factored or a tick's pins are met.
//
// Both take channels until the rest are determined. A channel may then seem determined only because
// it holds a huge share of one that was taken, and it would lose much of its own motion. The cure
// is to start again with that dominant channel last, so that it's the one that's determined.

pub type Turns { delayed: List<Int> }

// Gives every channel the first turn.
pub fn Turns.equal() -> Turns { Turns { delayed: [] } }

// Returns a channel's turn. It's 0 unless the channel was delayed, and each delay is to a new turn
// after all the others.
pub fn Turns.turn_of(self, channel: Int) -> Int {
  position = @delayed.find_last_where(other => other == channel) else return 0
  position + 1
}

// Retries an attempt that was made with equal turns, delaying its dominant channel each time, until
// it has none. If the retries run out, the last attempt stands.
pub inline fn until_balanced<Attempt: Owned>(
  take attempt: Attempt,
  max_retries: Size,
  dominant_channel: fn(Attempt) -> Int?,
  retry: fn(Attempt, Turns) -> Attempt,
) -> Attempt {
  var turns = Turns.equal()
  for _ in 0..max_retries {
    turns.delayed.push(dominant_channel(attempt) else break)
    attempt = retry(attempt, turns)
  }

  attempt
}

// Returns the position of the share that counts for most, if it's beyond the limit.
pub fn dominant_share(shares: [F64], limit: F64) -> Size? {
  claim if result is some(position) { position < shares.size }

  position = try shares.find_max_by(share => share.abs())
  if shares[position].abs() > limit { position } else { none }
}
