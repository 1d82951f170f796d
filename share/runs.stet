// The runs of leaves that follow from the accepted claims.
import ./link { Binding, LeafId, folio, obeys_all }
import ./placing { Placing }
import ./walk { Spot }

// Its leaves are in order, and their offsets are counted from the first. So a run holds nothing
// that could say where it lies against another.
pub type Run { pub readonly spots: List<Spot> }
  claim not @spots.is_empty() and @spots[0].offset == 0
  claim every i in 1..@spots.size { @spots[i - 1].offset < @spots[i].offset }

// Returns the run that has this leaf in it.
pub fn Run.around(placing: Placing, leaf: LeafId) -> Run {
  // Each of its leaves is tied to the first, at just the distance that's given.
  claim every spot in result.spots {
    placing.place(spot.leaf).run == placing.place(leaf).run
      and spot.offset
        == placing.place(spot.leaf).offset - placing.place(result.spots[0].leaf).offset
  }

  // None is left out.
  claim every other: LeafId {
    if placing.place(other).run == placing.place(leaf).run {
      any spot in result.spots { spot.leaf == other }
    }
  }

  var spots = placing.run_of(leaf).map((offset, other) => Spot { leaf: other, offset })
  spots.sort_by(spot => spot.offset)
  start = spots[0].offset
  Run { spots: spots.map(spot => Spot { leaf: spot.leaf, offset: spot.offset - start }) }
}

// Returns the runs that have any of these leaves, in no meaningful order.
pub fn all(placing: Placing, leaves: [LeafId]) -> List<Run> {
  // Each leaf is in a run, and no leaf is in two.
  claim every leaf in leaves {
    any run in result { run.has(leaf) }
  }

  claim every i, run in result {
    every j, other in result {
      i == j or every spot in run.spots { not other.has(spot.leaf) }
    }
  }

  // No run is broken up: the two leaves of a link are always in the same one.
  claim every link in placing.links {
    every run in result { run.has(link.earlier) == run.has(link.later) }
  }

  // Every book that the links allow has each run's leaves just as far apart as it says.
  claim every binding: Binding {
    if obeys_all(binding, placing.links) {
      every run in result {
        every spot in run.spots {
          folio(binding, spot.leaf) == folio(binding, run.spots[0].leaf) + spot.offset
        }
      }
    }
  }

  var seen = Set<LeafId>(), runs = List<Run>()
  for done, leaf in leaves {
    invariant every earlier in leaves[..done] { seen.has(placing.place(earlier).run) }
    invariant every other: LeafId {
      seen.has(placing.place(other).run) == any run in runs { run.has(other) }
    }

    invariant every i, run in runs {
      every j, other in runs {
        i == j or every spot in run.spots { not other.has(spot.leaf) }
      }
    }

    if seen.add(placing.place(leaf).run) { runs.push(Run.around(placing, leaf)) }
  }

  runs
}

pub spec fn Run.has(self, leaf: LeafId) -> Bool {
  any spot in @spots { spot.leaf == leaf }
}

pub fn Run.first(self) -> LeafId { @spots[0].leaf }
pub fn Run.last(self) -> LeafId { @spots[@spots.size - 1].leaf }
pub fn Run.is_loose(self) -> Bool { @spots.size == 1 }

// Each of its leaves but the last, with the next one.
pub fn Run.neighbors(self) -> List<(LeafId, LeafId)> {
  List.filled_by(@spots.size - 1, i => (@spots[i].leaf, @spots[i + 1].leaf))
}

// How many positions between its first leaf and its last have no leaf.
pub fn Run.missing(self) -> Int { @spots[@spots.size - 1].offset + 1 - @spots.size }

pub fn Run.size_in_words(self) -> Text {
  leaves = @spots.size.with_noun("leaf", "leaves")
  if @missing() == 0 { leaves } else { "{leaves} with {@missing().with_commas()} missing" }
}

pub data Tally { leaves: Int, runs: Int, loose: Int, missing: Int }

pub fn tally(runs: [Run]) -> Tally {
  Tally {
    leaves: runs.sum(run => run.spots.size),
    runs: runs.count(run => not run.is_loose()),
    loose: runs.count(run => run.is_loose()),
    missing: runs.sum(run => run.missing()),
  }
}
