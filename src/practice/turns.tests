import /src/handwriting { fire, strokes, ten, three }

test "each mistake of any kind raises the help one level, up to a demonstration" {
  var practice = fire_practice()
  expect practice.prompt() == Prompt { stroke: 0, help: :unaided }
  steps = [
    practice.trace_shown(3),
    practice.trace_backwards(0),
    practice.trace_shown(1),
    practice.trace_shown(1),
  ]
  expect steps.map(step => step.action) == [:hint, :hint, :demonstrate, :demonstrate]
  expect steps.filter_map(step => step.next?.help)
    == [:start_point, :outline, :demonstration, :demonstration]

  // The next stroke begins afresh.
  next = Prompt { stroke: 1, help: :unaided }
  expect practice.trace_shown(0) == Feedback { verdict: :correct(0), action: :accept, next }
}

test "help is for the acceptable stroke that the child chose, until one is demonstrated" {
  var practice = fire_practice()
  _ = practice.trace_shown(0)
  expect practice.trace_backwards(3).next == Prompt { stroke: 1, help: :start_point }
  expect practice.trace_backwards(2).next == Prompt { stroke: 2, help: :outline }
  expect practice.trace_shown(3).next == Prompt { stroke: 2, help: :demonstration }
  expect practice.trace_backwards(1).next == Prompt { stroke: 2, help: :demonstration }
  expect practice.trace_shown(1).verdict == :correct(1)
}

test "the help switches to a broken-off stroke only if that one is acceptable now" {
  expect answer(practice_of(ten), "50,10 50,45") == first_hint(:wrong_shape(1), 0)

  either_order = practice_of(ten, :unaided, [[1, 0]])
  expect answer(either_order, "50,10 50,45") == first_hint(:wrong_shape(1), 1)
}

test "a child who can't copy a demonstration is moved on, without credit" {
  var practice = fire_practice()
  actions = List.filled_by(6, _ => practice.trace_backwards(0).action)
  expect actions == [:hint, :hint, :demonstrate, :demonstrate, :demonstrate, :move_on(0)]
  expect practice.prompt() == Prompt { stroke: 1, help: :unaided }

  // The stroke has been filled in, so it's too late to earn it.
  expect practice.trace_shown(0).verdict == :wrong_order(0)
  for i in 1..4 { expect practice.trace_shown(i).action == :accept }
  expect practice.prompt() is none
  expect practice.credited() == [1, 2, 3]
}

test "the last try at a demonstration can still earn credit" {
  var practice = fire_practice()
  for _ in 0..5 { _ = practice.trace_backwards(0) }
  expect practice.trace_shown(0).action == :accept
  expect practice.credited() == [0]
}

test "help fades by a level with each round that's right first time" {
  var practice = practice_of(fire, :demonstration)
  for help in [Help.demonstration, :outline, :start_point, :unaided, :unaided] {
    for i in 0..4 {
      expect practice.prompt() == Prompt { stroke: i, help }
      _ = practice.trace_shown(i)
    }

    expect practice.credited() == [0, 1, 2, 3]
    practice.start_again()
    expect practice.credited().is_empty()
  }
}

test "each stroke's help follows how hard the child found it, and can be saved" {
  character = Character.new(strokes(fire), [])
  var practice = Practice.new(character, :start_point)
  for i in 0..3 {
    for _ in 0..i { _ = practice.trace_backwards(i) }
    _ = practice.trace_shown(i)
  }

  while practice.prompt() is not none { _ = practice.trace_backwards(3) }
  expect practice.help_levels() == [:unaided, :start_point, :outline, :demonstration]

  var next_day = Practice.resume(character, practice.help_levels())
  expect next_day.prompt() == Prompt { stroke: 0, help: :unaided }
  expect next_day.trace_shown(0).next == Prompt { stroke: 1, help: :start_point }
  expect Practice.resume(character, [:outline]) fails :wrong_level_count
}

test "a mistake never earns less help, even when the help can't rise" {
  var practice = practice_of(fire, :demonstration)
  _ = practice.trace_backwards(0)
  _ = practice.trace_shown(0)
  expect practice.help_levels()[0] == :demonstration
}

test "mistakes stay with their stroke when the child writes another acceptable one first" {
  var practice = practice_of(fire, :start_point, [[0, 2, 1, 3]])
  _ = practice.trace_shown(0)
  for _ in 0..4 { _ = practice.trace_backwards(1) }
  back_to_it = practice.trace_shown(2).next
  for i in [1, 3] { _ = practice.trace_shown(i) }
  expect practice.help_levels() == [:unaided, :outline, :unaided, :unaided]
  expect back_to_it == Prompt { stroke: 1, help: :demonstration }
}

test "a prompt that switches strokes rises one level, whatever the new stroke's own level is" {
  var practice = Practice.resume(Character.new(strokes(ten), [[1, 0]]), [:unaided, :demonstration])
  expect practice.trace_backwards(1) == first_hint(:wrong_direction(1), 1)

  next = Prompt { stroke: 0, help: :unaided }
  expect practice.trace_shown(1) == Feedback { verdict: :correct(1), action: :accept, next }
  expect practice.help_levels() == [:unaided, :demonstration]
}

test "the stroke that's filled in is the one that the prompt switched to" {
  var practice = practice_of(ten, :unaided, [[1, 0]])
  expect List.filled_by(6, _ => practice.trace_backwards(1).action)[5] == :move_on(1)
  expect practice.prompt() == Prompt { stroke: 0, help: :unaided }
  expect practice.take_back() fails :filled_in

  expect practice.trace_shown(0).next is none and practice.credited() == [0]
  expect practice.help_levels() == [:unaided, :demonstration]
}

test "starting again forgets the mistakes on a stroke that wasn't written" {
  var practice = practice_of(three, :start_point)
  _ = practice.trace_shown(0)
  for _ in 0..2 { _ = practice.stray() }
  expect practice.prompt() == Prompt { stroke: 1, help: :demonstration }

  practice.start_again()
  expect practice.help_levels() == [:unaided, :start_point, :start_point]
  expect practice.prompt() == Prompt { stroke: 0, help: :unaided }
  expect practice.trace_shown(0).next == Prompt { stroke: 1, help: :start_point }
}

type FireStroke = Int where 0 <= it < 4
type Move = good(FireStroke) | backwards(FireStroke) | stray

// Returns the number of the level that's `steps` above `level`, or the top or the bottom one.
fn climb(level: Help, steps: Int) -> Int { (Int(level) + steps).clamp(0, 3) }

// Plays the moves, and then follows the prompts to the end. It keeps its own count of mistakes.
fn check_round(edit practice: Practice, moves: [Move]) {
  levels = practice.help_levels()
  var mistakes = [0; 4], played = 0
  while practice.prompt() is some(asked) {
    move = moves.get(played) else Move.good(asked.stroke)
    played += 1
    meant = match move {
      :backwards(i) if practice.character.orders.is_due(practice.round.cell, i) => Int(i)
      else => asked.stroke
    }

    feedback = match move {
      :good(i) => practice.trace_shown(i)
      :backwards(i) => practice.trace_backwards(i)
      :stray => practice.stray()
    }

    if feedback.verdict is :correct(i) {
      earned = if mistakes[i] == 0 {
        climb(levels[i], -1)
      } else {
        max(climb(levels[i], mistakes[i]) - 1, Int(levels[i]))
      }

      expect Int(practice.help_levels()[i]) == earned
    } else {
      mistakes[meant] += 1
    }

    if feedback.action is :accept | :move_on(_) and feedback.next is some(next) {
      expect Int(next.help) == climb(levels[next.stroke], mistakes[next.stroke])
    }
  }
}

test "a stroke's help follows its own mistakes" (levels: [Help; 4], rounds: [List<Move>; 2]) {
  others: List<List<Int>> = [[0, 2, 1, 3], [1, 0, 2, 3], [2, 3, 0, 1], [2, 1, 3, 0]]
  for count in 0..=others.size {
    var practice = Practice.resume(Character.new(strokes(fire), others[..count]), levels)
    for moves in rounds {
      check_round(edit practice, moves)
      practice.start_again()
    }
  }
}
