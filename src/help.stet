// The ladder of help that a child climbs by making mistakes.

// How much the application shows before the child draws a stroke, from least to most.
pub type Help =
  | unaided
  // Mark where the stroke begins.
  | start_point
  // Show the whole stroke to trace, with an arrow for its direction.
  | outline
  // Animate the stroke being written.
  | demonstration

pub table more(help: Help) -> Help {
  :unaided                   => :start_point
  :start_point               => :outline
  :outline or :demonstration => :demonstration
}

table less(help: Help) -> Help {
  :unaided or :start_point => :unaided
  :outline                 => :start_point
  :demonstration           => :outline
}

// Returns the help that a stroke begins with next time, now that the child has drawn it correctly.
// It began with `level` this time, and `raised` is where its mistakes took that, if it had any.
pub fn level_after_success(level: Help, raised: Help?) -> Help {
  needed = raised else return less(level)
  if Int(needed) > Int(level) { less(needed) } else { level }
}
