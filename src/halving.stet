// The logarithm that limits a query's work.

// The base-2 logarithm of a length, rounded up.
pub spec fn halvings(length: Int) -> Int {
  decreases max(length, 0)

  claim result >= 0

  if length <= 1 { 0 } else { 1 + halvings((length + 1) / 2) }
}

pub proof fn halvings_grow(shorter: Int, longer: Int) {
  require shorter <= longer
  decreases max(shorter, 0)

  claim halvings(shorter) <= halvings(longer)

  if shorter > 1 { halvings_grow((shorter + 1) / 2, (longer + 1) / 2) }
}
