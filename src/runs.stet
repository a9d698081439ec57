// Sets of one register's versions. They're kept as runs, so a set may have any number of them.
import bytes { Bytes }
import ./cut { Point, Version }

pub data Run { first: Version, last: Version } where first <= last

pub fn Run.of(version: Version) -> Run { Run { first: version, last: version } }

pub fn Run.text(self) -> Text {
  if @first == @last { "version {@first}" } else { "versions {@first} to {@last}" }
}

pub spec fn is_in(version: Int, runs: [Run]) -> Bool {
  any run in runs { run.first <= version <= run.last }
}

// The runs are in order, and each is as long as it can be.
pub type Runs { pub readonly list: List<Run> = [] }
  claim every at in 1..@list.size { @list[at - 1].last < @list[at].first - 1 }

pub Runs is Bytes

pub fn Runs.new() -> Runs { Runs {} }

// The versions from `first` to `last` that are in none of the `taken` runs, which may overlap.
pub fn Runs.between(first: Version, last: Point, take taken: List<Run>) -> Runs {
  claim every version: Version {
    is_in(version, result.list) == (first <= version <= last and not is_in(version, old taken))
  }

  taken.sort_by_int(run => run.first)
  var list = List<Run>(), passed: Point = first - 1
  for done, run in taken {
    invariant passed >= first - 1
    invariant every each in taken[..done] { min(each.last, last) <= passed }
    invariant every each in list { each.last < passed }
    invariant every version: Version {
      is_in(version, list) == (first <= version <= min(passed, last) and not is_in(version, taken))
    }

    end = min(run.first - 1, last)
    if passed < end { list.push(Run { first: passed + 1, last: end }) }
    passed = max(passed, run.last)
  }

  if passed < last { list.push(Run { first: passed + 1, last }) }
  Runs { list }
}

// Every version that isn't in these runs.
pub fn Runs.outside(take runs: List<Run>) -> Runs {
  claim every version: Version { is_in(version, result.list) == not is_in(version, old runs) }

  Runs.between(1, Int.max_value(), runs)
}

pub fn Runs.union(take self, other: Runs) -> Runs {
  claim every version: Version {
    is_in(version, result.list) == (is_in(version, old @list) or is_in(version, other.list))
  }

  Runs.outside(Runs.outside(@list + other.list).list)
}

pub fn Runs.version_count(self) -> Int {
  claim (result == 0) == @list.is_empty()

  @list.sum(run => run.last - run.first + 1)
}

pub fn Runs.has(self, version: Version) -> Bool {
  claim result == is_in(version, @list)

  @run_with(version) is not none
}

pub fn Runs.run_with(self, version: Version) -> Run? {
  claim (result is not none) == is_in(version, @list)
  claim if result is some(run) { @list.has(run) and run.first <= version <= run.last }

  run = try @list.get(@list.partition_point(each => each.last < version))
  if run.first <= version { run } else { none }
}
