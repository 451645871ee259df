// The ladder of help that a child climbs by making mistakes.

// How much the application shows before the child draws a stroke, from least to most.
pub type Help =
  | unaided
  // Mark where the stroke begins.
  | start_point
  // Show the whole stroke to trace, with an arrow for its direction.
  | outline
  // Animate the stroke being written.
  | demonstration

pub table more(help: Help) -> Help {
  :unaided                   => :start_point
  :start_point               => :outline
  :outline or :demonstration => :demonstration
}
