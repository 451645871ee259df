// The ladder of help that a child climbs by making mistakes, and where each stroke is on it.

// How much the application shows before the child draws a stroke, from least to most.
pub type Help =
  | unaided
  // Mark where the stroke begins.
  | start_point
  // Show the whole stroke to trace, with an arrow for its direction.
  | outline
  // Animate the stroke being written.
  | demonstration

pub table more(help: Help) -> Help {
  :unaided                   => :start_point
  :start_point               => :outline
  :outline or :demonstration => :demonstration
}

table less(help: Help) -> Help {
  :unaided or :start_point => :unaided
  :outline                 => :start_point
  :demonstration           => :outline
}

// Whichever comes first in a round settles this: a stroke's acceptance, or a mistake against it.
pub type FirstTry = pending | right | wrong

// One stroke's help in one round.
pub type StrokeHelp {
  pub readonly began: Help,
  // What the stroke is asked for with: `began`, raised by each of its own mistakes.
  pub readonly raised: Help,
  pub readonly first_try: FirstTry,
  // What it will next begin with. It's all that one round passes to the next.
  pub readonly saved: Help,
}

pub fn StrokeHelp.new(level: Help) -> StrokeHelp {
  StrokeHelp { began: level, raised: level, first_try: :pending, saved: level }
}

pub fn StrokeHelp.count_mistake(edit self) {
  if @first_try is :pending { @first_try = :wrong }
  @raised = more(@raised)
}

// A stroke that's taken back can be accepted again. If it was right at its first try, mistakes
// since then only raise its help within the round.
pub fn StrokeHelp.accept(edit self) {
  match @first_try {
    :pending => {
      @first_try = :right
      @saved = less(@began)
    }
    :right => {}
    :wrong => @saved = if Int(@raised) > Int(@began) { less(@raised) } else { @began }
  }
}

pub fn StrokeHelp.fill_in(edit self) { @saved = :demonstration }
