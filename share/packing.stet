// Fills positions from the front with whole pieces. It never tries two pieces that are alike in one
// position, or the same remainder twice, so it's quick just where guessing at pairs of leaves is
// slow.
import ./effort { Effort }

// Says that piece `to` starts at least `least` after piece `from` does.
pub data Tie { from: Size, to: Size, least: Int }

// A piece goes by its position in `shapes`, which has its leaves' offsets from its start. It's
// quickest if the ties are in order, from the front.
pub data Pieces { shapes: List<List<Int>>, ties: List<Tie> }

// Where a piece may start.
pub data Window { earliest: Int, latest: Int }

// What's left to do. A piece has no window once it's placed. `taken` is in order.
pub data Stage { windows: List<Window?>, taken: List<Int> = [] }

// ## What a solution is

pub spec data Seating { starts: [Int] }

pub spec fn Pieces.solves(self, seating: Seating, stage: Stage) -> Bool {
  starts = seating.starts
  starts.size == @shapes.size
    and stage.windows.size == @shapes.size
    and (every i, it in stage.windows {
      if it is some(window) {
        window.earliest <= starts[i] <= window.latest and avoids(@shapes[i], starts[i], stage.taken)
      }
    })
    and (every i in 0..@shapes.size {
      every j in 0..@shapes.size {
        if i != j and stage.is_waiting(i) and stage.is_waiting(j) {
          are_apart(@shapes[i], starts[i], @shapes[j], starts[j])
        }
      }
    })
    and every tie in @ties {
      if stage.is_waiting(tie.from) and stage.is_waiting(tie.to) {
        starts[tie.to] >= starts[tie.from] + tie.least
      }
    }
}

spec fn avoids(shape: [Int], start: Int, taken: [Int]) -> Bool {
  every offset in shape {
    every position in taken { start + offset != position }
  }
}

pub spec fn are_apart(shape: [Int], start: Int, other: [Int], other_start: Int) -> Bool {
  every a in shape {
    every b in other { start + a != other_start + b }
  }
}

pub spec fn Pieces.is_hopeless(self, stage: Stage) -> Bool {
  every seating: Seating { not @solves(seating, stage) }
}

spec fn Pieces.are_hopeless(self, stages: Set<Stage>) -> Bool {
  every stage in stages { @is_hopeless(stage) }
}

spec fn Pieces.keeps_solutions(self, before: Stage, after: Stage) -> Bool {
  every seating: Seating {
    if @solves(seating, before) { @solves(seating, after) }
  }
}

spec fn Pieces.never_starts(self, stage: Stage, piece: Int, start: Int) -> Bool {
  every seating: Seating {
    if @solves(seating, stage) { seating.starts[piece] != start }
  }
}

fn Stage.is_waiting(self, piece: Int) -> Bool { @windows.get(piece) is some(some(_)) }

// ## The search

// Returns where each of the waiting pieces starts, or none if they don't fit. It first tries a
// piece where `wishes` says, and one that has no wish as early as it can.
pub fn Pieces.pack(
  self,
  stage: Stage,
  edit effort: Effort,
  wishes: Map<Size, Int> = Map(),
) -> Map<Size, Int>? {
  claim if succeeds and result is none { @is_hopeless(stage) }

  var hopeless = Set<Stage>()
  @fill(stage, wishes, edit hopeless, edit effort)
}

// `hopeless` has the stages that are already known to have no solution.
// allow(may-not-terminate): each call spends some of the effort.
fn Pieces.fill(
  self,
  take start: Stage,
  wishes: Map<Size, Int>,
  edit hopeless: Set<Stage>,
  edit effort: Effort,
) -> Map<Size, Int>? {
  proved require @are_hopeless(hopeless)
  claim if succeeds and result is none { @are_hopeless(hopeless) and @is_hopeless(old start) }

  var stage = start, passed = List<Stage>()
  loop {
    invariant if @is_hopeless(stage) {
      @is_hopeless(old start) and every it in passed { @is_hopeless(it) }
    }

    effort.spend(@looks_to_survey(stage))
    spec before = stage
    if not @narrow(edit stage) { break }
    (piece, window) = stage.next(wishes) else return Map<Size, Int>()
    front = window.earliest
    stage.taken.retain(position => position >= front)
    prove @keeps_solutions(before, stage)
    if @is_crowded(stage, front) or hopeless.has(stage) { break }

    // Skipping to the first wish may miss a solution, so nothing is learned if it fails.
    if passed.is_empty()
        and @skipping(stage, wishes, front) is some(later)
        and take @fill(later, wishes, edit hopeless, edit effort) is some(starts) {
      return starts
    }

    if take @fill(@placing(stage, piece, front), wishes, edit hopeless, edit effort)
        is some(found) {
      var starts = found
      starts[piece] = front
      return starts
    }

    passed.push(stage)
    @put_off(edit stage, piece, window)
  }

  hopeless.extend(passed)
  none
}

fn Pieces.looks_to_survey(self, stage: Stage) -> Int {
  var leaves = stage.taken.size
  for piece, window in stage.windows {
    if window is not none { leaves += @shapes[piece].size }
  }

  2 * (@shapes.size + leaves) + @ties.size
}

// Of the pieces that can start first, returns the one with the earliest wish, or else the most
// pressed.
fn Stage.next(self, wishes: Map<Size, Int>) -> (Size, Window)? {
  claim if result is some((piece, window)) { @windows.get(piece) == some(some(window)) }

  var best: (Size, Window)? = none, lowest = (0, 0, 0)
  for piece, it in @windows {
    window = it else continue
    rank = (window.earliest, wishes.get(piece) else window.earliest, window.latest)
    if best is none or rank < lowest { (best, lowest) = (some((piece, window)), rank) }
  }

  best
}

// Leaves every position empty until some piece both wishes to start and can.
fn Pieces.skipping(self, stage: Stage, wishes: Map<Size, Int>, front: Int) -> Stage? {
  until = try wishes
    .map((piece, wish) => stage.windows[piece].map(it => wish.clamp(it.earliest, it.latest)))
    .filter_map(it => it)
    .min()
  if until <= front { return none }
  var later = stage
  for piece in 0..@shapes.size { @delay(edit later, piece, until) }
  later
}

pub fn Pieces.placing(self, stage: Stage, piece: Size, start: Int) -> Stage {
  require stage.is_waiting(piece)
  claim every seating: Seating {
    if @solves(seating, stage) and seating.starts[piece] == start { @solves(seating, result) }
  }

  var next = Stage {
    windows: copy stage.windows,
    taken: (copy stage.taken + @shapes[piece].map(offset => start + offset)).sorted(),
  }

  next.windows[piece] = none
  for tie in @ties {
    invariant every i: Int {
      if next.is_waiting(i) { stage.is_waiting(i) }
    }

    if tie.from == piece { @delay(edit next, tie.to, start + tie.least) }
    if tie.to == piece { @hasten(edit next, tie.from, start - tie.least) }
  }

  next
}

// Has the piece start no earlier than this, if it's waiting.
fn Pieces.delay(self, edit stage: Stage, piece: Size, earliest: Int) {
  claim every i: Int { stage.is_waiting(i) == (old stage).is_waiting(i) }
  claim every seating: Seating {
    if @solves(seating, old stage)
        and (not stage.is_waiting(piece) or seating.starts[piece] >= earliest) {
      @solves(seating, stage)
    }
  }

  if edit stage.windows[piece] is some(window) { window.earliest = max(window.earliest, earliest) }
}

fn Pieces.hasten(self, edit stage: Stage, piece: Size, latest: Int) {
  claim every i: Int { stage.is_waiting(i) == (old stage).is_waiting(i) }
  claim every seating: Seating {
    if @solves(seating, old stage)
        and (not stage.is_waiting(piece) or seating.starts[piece] <= latest) {
      @solves(seating, stage)
    }
  }

  if edit stage.windows[piece] is some(window) { window.latest = min(window.latest, latest) }
}

// Trims the windows by the ties, and by what's taken. Returns false if that closes one.
fn Pieces.narrow(self, edit stage: Stage) -> Bool {
  claim @keeps_solutions(old stage, stage)
  claim result or @is_hopeless(stage)

  for tie in @ties {
    earliest = stage.windows[tie.from]?.earliest else continue
    @delay(edit stage, tie.to, earliest + tie.least)
  }

  for _, tie in reverse @ties {
    latest = stage.windows[tie.to]?.latest else continue
    @hasten(edit stage, tie.from, latest - tie.least)
  }

  for piece, shape in @shapes {
    Window { earliest, latest } = stage.trimmed(stage.windows[piece] else continue, shape)
    if earliest > latest { return false }
    @delay(edit stage, piece, earliest)
    @hasten(edit stage, piece, latest)
  }

  true
}

// Moves each end of the window inward, until a piece of this shape could start there.
fn Stage.trimmed(self, window: Window, shape: [Int]) -> Window {
  claim every start in window.earliest..=window.latest {
    if avoids(shape, start, @taken) { result.earliest <= start <= result.latest }
  }

  var earliest = window.earliest, latest = window.latest
  while @blocks(shape, earliest) { earliest += 1 }
  while @blocks(shape, latest) { latest -= 1 }

  Window { earliest, latest }
}

fn Stage.blocks(self, shape: [Int], start: Int) -> Bool {
  shape.any(offset => @is_taken(start + offset))
}

fn Stage.is_taken(self, position: Int) -> Bool {
  @taken.get(@taken.partition_point(it => it < position)) == position
}

// Whether more leaves are due by some position than there's room for, counting from `front`.
fn Pieces.is_crowded(self, stage: Stage, front: Int) -> Bool {
  claim if result { @is_hopeless(stage) }

  var deadlines = copy stage.taken
  for piece, shape in @shapes {
    window = stage.windows[piece] else continue
    for offset in shape { deadlines.push(window.latest + offset) }
  }

  deadlines.sort()
  for i, deadline in deadlines {
    if deadline < front + i { return @overfill(stage, front, deadline) }
  }

  false
}

// A piece, and an offset in it.
type PieceLeaf = (Size, Int)

// Whether more leaves are confined to these positions than are free.
fn Pieces.overfill(self, stage: Stage, first: Int, last: Int) -> Bool {
  claim if result { @is_hopeless(stage) }

  var confined = Set<PieceLeaf>()
  for piece, shape in @shapes {
    invariant every leaf in confined { @confines(stage, leaf, first, last) }

    window = stage.windows[piece] else continue
    for offset in shape {
      if first <= window.earliest + offset and window.latest + offset <= last {
        confined.add((piece, offset))
      }
    }
  }

  var free = List<Int>()
  for position in first..last + 1 {
    invariant every it in first..position { stage.taken.has(it) or free.has(it) }

    if not stage.is_taken(position) { free.push(position) }
  }

  crowd = confined.keys()
  prove every seating: Seating {
    if @solves(seating, stage) { crowd.size <= free.size }
  } by {
    if @solves(seating, stage) { pigeonhole(crowd, leaf => seating.position(leaf), free) }
  }

  crowd.size > free.size
}

spec fn Seating.position(self, leaf: PieceLeaf) -> Int { @starts[leaf.0] + leaf.1 }

spec fn Pieces.confines(self, stage: Stage, leaf: PieceLeaf, first: Int, last: Int) -> Bool {
  (piece, offset) = leaf
  @shapes.get(piece) is some(shape)
    and shape.has(offset)
    and stage.windows.get(piece) is some(some(window))
    and first <= window.earliest + offset
    and window.latest + offset <= last
}

// ## Pieces that are alike

// `piece` has failed at the front of its window. So would any other that it could stand in for.
fn Pieces.put_off(self, edit stage: Stage, piece: Size, window: Window) {
  proved require stage.windows.get(piece) == some(some(window))
  proved require @never_starts(stage, piece, window.earliest)
  claim @keeps_solutions(old stage, stage)

  alike = @stood_in_for(stage, piece, window)
  prove every other in alike { @never_starts(stage, other, window.earliest) } by {
    @fails_too(stage, piece, other, window.earliest)
  }

  for other in alike + [piece] { @delay(edit stage, other, window.earliest + 1) }
}

fn Pieces.stood_in_for(self, stage: Stage, piece: Size, window: Window) -> List<Size> {
  proved require stage.windows.get(piece) == some(some(window))
  claim every other in result { @stands_in(stage, piece, other, window.earliest) }

  ties = @ties.filter(it => stage.is_waiting(it.from) and stage.is_waiting(it.to))
  if ties.any(it => it.to == piece) { return [] }
  onward = ties.filter(it => it.from == piece)
  tighter = ties.filter(tie => not onward.any(it => it.to == tie.to and it.least >= tie.least))
  var alike = List<Size>()
  for other, shape in @shapes {
    invariant every it in alike { @stands_in(stage, piece, it, window.earliest) }

    if stage.windows[other] is some(its)
        and its.earliest == window.earliest
        and its.latest >= window.latest
        and shape == @shapes[piece]
        and not tighter.any(it => it.from == other) {
      alike.push(other)
    }
  }

  alike
}

// Whether `piece` could start at `front` in place of `other`, and `other` wherever `piece` had.
spec fn Pieces.stands_in(self, stage: Stage, piece: Int, other: Int, front: Int) -> Bool {
  stage.windows.get(piece) is some(some(own))
    and stage.windows.get(other) is some(some(its))
    and own.earliest == front
    and its.earliest == front
    and own.latest <= its.latest
    and @shapes.get(piece) == @shapes.get(other)
    and every tie in @ties {
      if stage.is_waiting(tie.from) and stage.is_waiting(tie.to) {
        tie.to != piece
          and if tie.from == other {
            any it in @ties {
              it.from == piece and it.to == tie.to and it.least >= tie.least
            }
          }
      }
    }
}

proof fn Pieces.fails_too(self, stage: Stage, piece: Int, other: Int, front: Int) {
  require @stands_in(stage, piece, other, front) and @never_starts(stage, piece, front)
  claim @never_starts(stage, other, front)

  prove every seating: Seating {
    if @solves(seating, stage) { seating.starts[other] != front }
  } by {
    if @solves(seating, stage) and seating.starts[other] == front {
      spec swapped = Seating {
        starts: seating.starts
          .with_item_at(other, seating.starts[piece])
          .with_item_at(piece, front),
      }

      prove @solves(swapped, stage)
    }
  }
}
