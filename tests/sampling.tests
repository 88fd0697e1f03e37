// Reads the same thing from the paths of many seeds.
import brownian { RandomPath, Settings }

pub data Sampling { first_seed: Int, count: Size, cache_size: Size = 1024 }

pub fn Sampling.results<T: Owned, E>(
  self,
  settings: Settings,
  ask: fn(edit RandomPath) -> T fails E,
) -> List<T> {
  List.filled_by(@count, i => {
    var path = RandomPath.new(Settings { ..settings, seed: u64(@first_seed + i) }, @cache_size)
    ask(edit path)
  })
}

pub fn Sampling.values(self, settings: Settings, tick: Int, channel: Int = 0) -> List<F64> {
  @results(settings, path => path.value(tick, channel))
}

pub fn Sampling.increments(
  self,
  settings: Settings,
  from: Int,
  to: Int,
  channel: Int = 0,
) -> List<F64> {
  @results(settings, path => path.increment(from, to, channel))
}
