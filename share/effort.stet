// Fitting leaves into gaps can take too many tries, so it has a limit. That's counted in looks at a
// leaf or a link, and not in seconds, so the page and the server agree on it, on any machine.

// The most that's spent on testing one claim.
pub const limit = 6_000_000

pub data TooTangled {}

pub data Effort { left: Int = limit, spent: Int = 0 }

pub fn Effort.spend(edit self, looks: Int) {
  @left -= looks
  @spent += looks
  if @left < 0 { fail TooTangled {} }
}

// Returns none if the work would take more than `most` looks, which are then spent.
pub fn Effort.within<T>(edit self, most: Int, work: fn(edit Effort) -> T? fails TooTangled) -> T? {
  var part = Effort { left: min(most, @left) }
  result = work(edit part) catch _ { none }
  @left -= part.spent
  @spent += part.spent
  result
}

// Anyone may propose any number of tangled claims, so a screen that tests many has a limit for them
// all. Each may take a tenth of what's left, so easy ones are still tested after many hard ones.
pub data Allowance { left: Int = 35 * limit }

pub fn Allowance.lend(edit self) -> Effort {
  share = min(limit, @left / 10)
  @left -= share
  Effort { left: share }
}

pub fn Allowance.take_back(edit self, unspent: Effort) { @left += max(unspent.left, 0) }
