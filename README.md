# Brush Stroke Order Coach
A library for a C++ application in which children practice Chinese characters on a pen display. The teacher supplies a character's model strokes. The application reports each stroke that a child draws, and the library says which stroke it was, what was wrong with it, and what to show next. Drawing and pen input stay with the application.

## Build it and run the demo
You need Stet and a C++17 compiler (GCC or Clang). The demo plays a pupil's first lesson on 火.

```sh
stet release stroke_coach.stet --lib c -o out
cc -O2 -c out/stroke_coach_rt.c -o out/runtime.o
c++ -std=c++17 -O2 -Iout -Icpp cpp/demo.cpp out/runtime.o out/libstroke_coach.a -pthread -o out/demo
out/demo
```

## Use it
Compile this in place of cpp/demo.cpp. [cpp/stroke_coach.hpp](cpp/stroke_coach.hpp) has the whole interface.

```cpp
#include <iostream>
#include "stroke_coach.hpp"
using namespace stroke_coach;

int main() {
  // 十 is written across, and then down. To allow the reverse too, add the argument {{1, 0}}.
  Character ten({{{0.12, 0.48}, {0.88, 0.48}}, {{0.50, 0.10}, {0.50, 0.92}}});
  auto practice = Practice::start(ten, Help::unaided);

  // The child begins with the downstroke.
  Feedback feedback = practice.attempt({{0.52, 0.12}, {0.51, 0.55}, {0.49, 0.90}});
  if (feedback.verdict == Verdict::wrong_order && feedback.next) {
    std::cout << "Not yet. Start with stroke " << feedback.next->stroke << ".\n";  // Stroke 0
  }
}
```

Points are fractions of the character's square cell, from (0, 0) at the top left to (1, 1) at the bottom right. Strokes are numbered from 0. Bad input throws `stroke_coach::Error`, and changes nothing.

Each attempt gets a **verdict** (`correct`, `wrong_order`, `wrong_direction`, `wrong_shape` or `unrecognized`), an **action**, and the **next prompt**, which is empty once the character is finished.

| Action | What the application does |
|-|-|
| `accept` | Keeps the child's ink. |
| `hint` | Erases it, and shows the next prompt's start point or outline. |
| `demonstrate` | Erases it, and animates the next prompt's stroke. |
| `move_on` | Erases it, and draws the stroke `fill_in` for the child, who is stuck. |

A prompt names a stroke and a level of **help**: `unaided`, `start_point`, `outline` or `demonstration`. Each stroke has its own level, which falls as the child improves. Call `start_again()` for another round. To carry on another day, save `help_levels()` and pass it to `Practice::resume`.

## What's proved
These hold for every character and every sequence of attempts. "Good" means that the recognizer found the stroke good, which is only tested.
- A good stroke is accepted if the standard order or one that the teacher listed has it next, and otherwise is reported as an order mistake. Nothing else is accepted, or blamed on the order.
- No stroke is credited twice in a round, and only an accepted stroke is credited.
- Each mistake raises the help by exactly one level, up to a demonstration, unless the coach moves on. It does that just when the child fails their last try at a demonstration, so no turn takes more than six attempts.
- The coach only asks for a stroke that it would accept.
- A stroke that's right at the first try begins with one level less help next time, down to none. Nothing else lowers a stroke's level.
- The Stet code doesn't panic. Running out of memory still ends the process.

## What's only tested
- **Recognition:** which stroke a drawing is, and whether it's good, backwards or misshapen. The tests use simulated handwriting on eight characters and ten pairs of easily confused strokes. It hasn't been tried on real children's writing.
- Which characters are refused, which of several acceptable strokes is prompted, and how far a stroke's level rises after a hard turn.
- The C++ classes. test/hosts.sh runs cpp/tests.cpp and the demo under the address and undefined-behavior sanitizers.

[NOTES.md](NOTES.md) has the open questions and the smaller rules.
