// Fitting leaves into gaps can take too many tries, so it has a limit. That's counted in steps and
// not in seconds, so the page and the server agree on it, on any machine.

// The most that's spent on testing one claim. A step is one look at a leaf or a link.
pub const limit = 1_000_000

pub data TooTangled {}

pub data Effort { left: Int = limit }

pub fn Effort.spend(edit self, steps: Int) {
  @left -= steps
  if @left < 0 { fail TooTangled {} }
}
