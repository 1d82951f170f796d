// Fills positions from the front with whole pieces. It never tries two pieces that are alike in one
// position, or the same remainder twice, so it's quick just where guessing at pairs of leaves is
// slow.
import ./effort { Effort }

// Says that piece `to` starts at least `least` after piece `from` does.
pub data Tie { from: Size, to: Size, least: Int }

// A piece goes by its position in `shapes`, which has its leaves' offsets from its start. It's
// quickest if the ties are in order, from the front.
pub data Pieces { shapes: List<List<Int>>, ties: List<Tie> }

// Where a piece may start.
pub data Window { earliest: Int, latest: Int }

// What's left to do. A piece has no window once it's placed. `taken` is in order.
pub data Stage { windows: List<Window?>, taken: List<Int> = [] }

// ## What a solution is

pub spec data Seating { starts: [Int] }

pub spec fn Pieces.solves(self, seating: Seating, stage: Stage) -> Bool {
  starts = seating.starts
  starts.size == @shapes.size
    and stage.windows.size == @shapes.size
    and (every i, it in stage.windows {
      if it is some(window) {
        window.earliest <= starts[i] <= window.latest and avoids(@shapes[i], starts[i], stage.taken)
      }
    })
    and (every i in 0..@shapes.size {
      every j in 0..@shapes.size {
        if i != j and stage.is_waiting(i) and stage.is_waiting(j) {
          are_apart(@shapes[i], starts[i], @shapes[j], starts[j])
        }
      }
    })
    and every tie in @ties {
      if stage.is_waiting(tie.from) and stage.is_waiting(tie.to) {
        starts[tie.to] >= starts[tie.from] + tie.least
      }
    }
}

spec fn avoids(shape: [Int], start: Int, taken: [Int]) -> Bool {
  every offset in shape {
    every position in taken { start + offset != position }
  }
}

spec fn are_apart(shape: [Int], start: Int, other: [Int], other_start: Int) -> Bool {
  every a in shape {
    every b in other { start + a != other_start + b }
  }
}

pub spec fn Pieces.is_hopeless(self, stage: Stage) -> Bool {
  every seating: Seating { not @solves(seating, stage) }
}

fn Stage.is_waiting(self, piece: Int) -> Bool { @windows.get(piece) is some(some(_)) }

// ## The search

// Returns where each of the waiting pieces starts, or none if they don't fit.
pub fn Pieces.pack(self, stage: Stage, edit effort: Effort) -> Map<Size, Int>? {
  claim if succeeds and result is none { @is_hopeless(stage) }

  var hopeless = Set<Stage>()
  @fill(stage, edit hopeless, edit effort)
}

fn Pieces.fill(
  self,
  take start: Stage,
  edit hopeless: Set<Stage>,
  edit effort: Effort,
) -> Map<Size, Int>? {
  proved require every it in hopeless { @is_hopeless(it) }
  claim if succeeds {
    every it in hopeless { @is_hopeless(it) }
  }

  claim if succeeds and result is none { @is_hopeless(old start) }

  var stage = start, passed = List<Stage>()
  loop {
    effort.spend(@steps_to_look(stage))
    if not @narrow(edit stage) { break }
    (piece, window) = stage.next() else return Map<Size, Int>()
    stage.taken.retain(position => position >= window.earliest)
    if @is_crowded(stage, window.earliest) or hopeless.has(stage) { break }
    if take @fill(@placing(stage, piece, window.earliest), edit hopeless, edit effort)
        is some(found) {
      var starts = found
      starts[piece] = window.earliest
      return starts
    }

    passed.push(stage)
    @put_off(edit stage, piece, window)
  }

  hopeless.extend(passed)
  none
}

fn Pieces.steps_to_look(self, stage: Stage) -> Int {
  var leaves = stage.taken.size
  for piece, window in stage.windows {
    if window is not none { leaves += @shapes[piece].size }
  }

  2 * (@shapes.size + leaves) + @ties.size
}

// Of the pieces that can start first, returns the one that's most pressed.
fn Stage.next(self) -> (Size, Window)? {
  var best: (Size, Window)? = none
  for piece, it in @windows {
    window = it else continue
    if best is some((_, other))
        and (other.earliest, other.latest) <= (window.earliest, window.latest) {
      continue
    }

    best = (piece, window)
  }

  best
}

pub fn Pieces.placing(self, stage: Stage, piece: Size, start: Int) -> Stage {
  var windows = copy stage.windows
  windows[piece] = none
  for tie in @ties {
    if tie.from == piece and edit windows[tie.to] is some(to) {
      to.earliest = max(to.earliest, start + tie.least)
    }

    if tie.to == piece and edit windows[tie.from] is some(from) {
      from.latest = min(from.latest, start - tie.least)
    }
  }

  Stage { windows, taken: (stage.taken + @shapes[piece].map(offset => start + offset)).sorted() }
}

// Trims the windows by the ties, and by what's taken. Returns false if that closes one.
fn Pieces.narrow(self, edit stage: Stage) -> Bool {
  for tie in @ties {
    from = copy (stage.windows[tie.from] else continue)
    if edit stage.windows[tie.to] is some(to) {
      to.earliest = max(to.earliest, from.earliest + tie.least)
    }
  }

  for _, tie in reverse @ties {
    to = copy (stage.windows[tie.to] else continue)
    if edit stage.windows[tie.from] is some(from) {
      from.latest = min(from.latest, to.latest - tie.least)
    }
  }

  for piece, shape in @shapes {
    var window = stage.windows[piece] else continue
    while stage.blocks(shape, window.earliest) { window.earliest += 1 }
    while stage.blocks(shape, window.latest) { window.latest -= 1 }
    if window.earliest > window.latest { return false }
    stage.windows[piece] = window
  }

  true
}

fn Stage.blocks(self, shape: [Int], start: Int) -> Bool {
  shape.any(offset => @is_taken(start + offset))
}

fn Stage.is_taken(self, position: Int) -> Bool {
  @taken.get(@taken.partition_point(it => it < position)) == position
}

// Whether more leaves are due by some position than there's room for, counting from `front`.
fn Pieces.is_crowded(self, stage: Stage, front: Int) -> Bool {
  var deadlines = copy stage.taken
  for piece, shape in @shapes {
    window = stage.windows[piece] else continue
    for offset in shape { deadlines.push(window.latest + offset) }
  }

  deadlines.sort()
  for i, deadline in deadlines {
    if deadline < front + i { return @overfill(stage, front, deadline) }
  }

  false
}

// Whether more leaves are confined to these positions than are free.
fn Pieces.overfill(self, stage: Stage, first: Int, last: Int) -> Bool {
  var crowd = Set<(Size, Int)>()
  for piece, shape in @shapes {
    window = stage.windows[piece] else continue
    for offset in shape {
      if window.earliest + offset >= first and window.latest + offset <= last {
        crowd.add((piece, offset))
      }
    }
  }

  free =
    List.filled_by(max(last + 1 - first, 0), i => first + i).filter(it => not stage.is_taken(it))
  crowd.size > free.size
}

// `piece` has failed at the start of its window. Any other that it could change places with would
// fail there too.
fn Pieces.put_off(self, edit stage: Stage, piece: Size, window: Window) {
  ties = @ties.filter(it => stage.is_waiting(it.from) and stage.is_waiting(it.to))
  onward = ties.filter(it => it.from == piece)
  held = ties
    .filter(tie => not onward.any(it => it.to == tie.to and it.least >= tie.least))
    .map(it => it.from)
  is_free = not ties.any(it => it.to == piece)
  for other, shape in @shapes {
    if edit stage.windows[other] is some(its) and its.earliest == window.earliest {
      is_alike =
        is_free and shape == @shapes[piece] and its.latest >= window.latest and not held.has(other)
      if other == piece or is_alike { its.earliest += 1 }
    }
  }
}
