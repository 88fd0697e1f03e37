// Counts the independent mixes. If their weights are small integers, this elimination is exact.
pub fn rank(mixes: [List<F64>]) -> Int {
  first = mixes.first() else return 0
  place = first.find_where(weight => weight != 0.0) else return rank(mixes[1..])
  1 + rank(
    mixes[1..].map(
      mix => List.filled_by(mix.size, i => mix[i] * first[place] - first[i] * mix[place])
    )
  )
}
