# Brush Stroke Order Coach
This is a library for a C++ application in which children practice Chinese characters on a pen display. The teacher supplies a character's model strokes, and the application reports each stroke that a child draws. The library says which stroke it was, whether its order, direction or shape was wrong, and how much help to show next. Drawing and pen input stay with the application.

## Try it
You need Stet and a C++17 compiler (GCC or Clang). Save this program as example.cpp, in the folder that has this page.

```cpp
#include <iostream>
#include "stroke_coach.hpp"
using namespace stroke_coach;

int main() {
  // 十 is written across, and then down. To allow the reverse too, add the argument {{1, 0}}.
  Character ten({{{0.12, 0.48}, {0.88, 0.48}}, {{0.50, 0.10}, {0.50, 0.92}}});
  auto practice = Practice::start(ten, Help::unaided);

  // The child begins with the downstroke, and then writes both strokes in order.
  Stroke across = {{0.14, 0.50}, {0.86, 0.46}};
  Stroke down = {{0.52, 0.12}, {0.51, 0.55}, {0.49, 0.90}};
  for (const Stroke &drawn : {down, across, down}) {
    Feedback feedback = practice.attempt(drawn);
    std::cout << (feedback.verdict == Verdict::correct ? "Good. " : "Not yet. ");
    if (feedback.next) std::cout << "Draw stroke " << feedback.next->stroke << ".\n";
    else std::cout << "The character is finished.\n";
  }
}
```

Then build the library, and run the program.

```sh
stet release stroke_coach.stet --lib c -o out
cc -O2 -c out/stroke_coach_rt.c -o out/runtime.o
c++ -std=c++17 -O2 -Iout -Icpp example.cpp out/runtime.o out/libstroke_coach.a -pthread -o out/example
out/example
```

It prints:

```text
Not yet. Draw stroke 0.
Good. Draw stroke 1.
Good. The character is finished.
```

For a longer lesson on 火, build cpp/demo.cpp in place of example.cpp. [cpp/stroke_coach.hpp](cpp/stroke_coach.hpp) has the whole interface.

## Use it
Points are fractions of the character's square cell, from (0, 0) at the top left to (1, 1) at the bottom right. Strokes are numbered from 0, in the teacher's order, which is always acceptable. Bad input throws `stroke_coach::Error`, and changes nothing.

Each attempt gets a **verdict** (`correct`, `wrong_order`, `wrong_direction`, `wrong_shape` or `unrecognized`), an **action**, and the **next prompt**, which is empty once the character is finished.

| Action | What the application does |
|-|-|
| `accept` | Keeps the child's ink. |
| `hint` | Erases it, and shows the next prompt's start point or outline. |
| `demonstrate` | Erases it, and animates the next prompt's stroke. |
| `move_on` | Erases it, and draws the stroke `fill_in` for the child, who is stuck. |

A prompt names a stroke and a level of **help**: `unaided`, `start_point`, `outline` or `demonstration`. Each stroke has its own level, which falls as the child improves. Call `start_again()` for another round. To carry on another day, save `help_levels()` and pass it to `Practice::resume`.

**Erasing.** For an eraser button, `take_back()` removes the last accepted stroke, even from a finished character, and can be repeated. It says which stroke that was, and what to ask for next. It throws `CannotTakeBack`, with the reason, if the cell is empty or its last stroke was filled in. A rewritten stroke gets a second `correct`, so keep score from `credited()`. Each erasing begins a new turn, so a child who keeps erasing can put off a fill-in.

**Following.** Young children write small or off center. To allow for that, begin with `Practice::start_following` or `Practice::resume_following`. The library then moves the model to where the child is writing, which is its `placing()`. Draw hints, demonstrations and fill-ins from `placed_stroke`, and read it again whenever a stroke is accepted or taken back. At the end, `remarks()` says whether the character was `small`, `left`, `right`, `high` or `low`.

**Threads.** A character shares data with the practices that are made from it. Sharing one among threads is tested, but not promised, so give each thread its own.

## What's proved
These hold for every character and every sequence of attempts and takings back. The proofs stop at the geometry, so it isn't proved that a well-drawn stroke passes, or that a badly drawn one fails.

- **Characters.** One is refused just when it has no strokes, a stroke leaves the cell, is shorter than 2% of it or lies within 1% of an earlier one in either direction, or an order doesn't have each stroke exactly once. The refusal names a fault that it has. Otherwise it has just the teacher's strokes and orders.
- **Matching.** A drawing is matched to the nearest model whose shape it has, in either direction, unless it copies a model's beginning that wins, as "Broken-off strokes" says below. Then it's the wrong shape for that model. Failing both, it's matched to the nearest model within 22% of the cell, or is unrecognized. Whose turn it is plays no part, and no stroke is good that's over 13% from its model.
- **Verdicts.** A good stroke is accepted if an acceptable order has it next, and otherwise is an order mistake. Nothing else is accepted or blamed on the order, and no stroke is credited twice. A match with a whole model is the wrong direction if it would be good only from its other end. An attempt is refused, with no change, just when it has no points, has one that isn't finite, or comes after the last stroke.
- **Prompts.** The coach only asks for a stroke that it would accept, and only finishes when each has been written or filled in, once. Each mistake raises the prompt's help by exactly one level, up to a demonstration. The coach fills in a stroke, without credit, just when the child fails their third try at its demonstration. So no turn takes more than six attempts.
- **Levels of help.** A stroke that's right at its first try begins the next round with one level less help, down to none, unless it's then filled in. Nothing else lowers a level. The rules under "Prompts and help" in [NOTES.md](NOTES.md) are proved too.
- **The placing.** Its size is from 0.6 to 1.2, and each placed stroke is inside the cell, where the placing puts it to a billionth. Within a round, only crediting a stroke or taking one back moves it. Without following, it's always the teacher's. A finished character with any credit gets just the remarks whose limits its placing is past, and no other character gets any.
- **Erasing.** It removes the last accepted stroke and its credit, and no other. It changes no level of help, and forgets no mistake. Afterwards the placing is what it was just before that stroke, and any drawing gets the verdict that it would have got then. It's refused, with no change, just in the two cases above.

The Stet code doesn't panic, though running out of memory still ends the process.

## What's only tested
- **The geometry.** That's measuring lengths and distances, finding corners and beginnings, and judging shape, curve and hooks. The tests try the limits just inside and just outside, on generated strokes, and in simulated handwriting on twelve characters of up to 17 strokes, whose models were sketched by hand. The generated strokes with corners have legs of at least 22%, and those with hooks lean by up to 25 degrees. Nothing has been tried on real children's writing, and the tolerances stand until there's a trial with pupils.
- **Following.** That's where a credited stroke moves the placing, undoing a placing, changing an opening placing as little as possible, and leaving erased ink out of later fits. At least 98 in 100 simulated characters have to finish without a mistake, over all placings together. The rates at the worst placing, below, were measured once, and no test checks them.
- **The C++ classes.** They're run under the address and undefined-behavior sanitizers, and so are the example and the demo. They check each help level as they run, and refuse an unknown one from a damaged save.

To run all of these checks, use `stet prove --thorough` and `stet test --thorough --scripts`.

## How a stroke is judged
The rest of this page gives the finer limits, and [NOTES.md](NOTES.md) has the smaller rules. Lengths are percentages of the cell's side, and points are in hundredths of it. A drawing is judged with the current placing undone, so each limit shrinks or grows with the size.

**Place.** Each stroke is judged by its place in the cell. Without following, no allowance is made for a whole character that's written small or off center. A good stroke is on average within 13% of its model, and no nearer to any other model of the same shape, or to another's beginning as described below. One that's over 22% from every model is unrecognized, unless it's broken off.
- In a dense character, a stroke that's over halfway to its neighbor is taken for that neighbor, and is blamed on the order or credited in its place. A perfect 真 that's written 5% too low, or 春 at 80% of its size, has two strokes blamed on the order.
- No stroke is compared with the others, so 士 passes for 土.

**Curve.** If a model has no corner apart from its hooks, it's moved, turned and scaled to lie on the drawing, and the hooks of both are left aside. The drawing then has to stay within a band 5.5% wide along it. That allows a bow of a little under 6% more or less than the model's, or a zigzag of a little under 3% either way, which tells 竖 from 竖撇, and 竖钩 from 弯钩.
- The band narrows for a drawing that's under 84% of its model's size, to 5% at 70%. A short stroke has less room too.
- A drawing or a leg that's flatter than its model is also enlarged to the model's size, so that it can't hide a missing bow by being small. There its band is 5.5% if it's straight, and rises to 8.5% as it nears the model's bow.
- The band doesn't shrink with the model, so a small 竖撇 isn't told from a 竖. 赢's stroke 6, `14,55 14,78 6,95`, accepts the upright `12,55 12,95`.

**Corners.** If a model has a corner apart from its hooks, each leg and each corner is judged by itself, so the legs may be longer or shorter than the model's.
- A right angle may be rounded off until the drawing passes about 8.5% inside it. That's measured as the turn that's lost over 25% on each side, or over the shorter leg. So a sharp corner between long legs may be up to 27 degrees blunter than the model's.
- A leg has to stay within a band 7.5% wide, from one of its ends to the other. That's a bow of 7.5%, or a zigzag of 3.75% either way. For a leg under 33% long the band is 23% of its length, and at least 5%.
- A leg between two corners may slant by 25 degrees, and a short one by a little more.
- Faults add up. On a large stroke, rounding of 4% passes, and so does a waver of 2%, but both together are occasionally refused.
- A very lopsided cut across a corner is judged as a leg that sags, and may pass though it runs 12% inside the corner.
- A single zigzag may pass on a leg that's under 22% long. So may a bend that's left out if it's too gentle to be a corner, like the waist of a small 辶.

**Hooks.** A hook is measured against its own stem, so one that's left off, added or turned the wrong way is the wrong shape however the stroke's end leans. NOTES.md says what counts as a hook or a flick. A last leg that leans so far that it makes a corner of its own can do for one.

**Traces.** Points that the pen goes straight through are left out, so a drawing gets the same answer however many the pen reports along its lines. But a tip that doubles back in a tiny knot is often misjudged. A careful simulated copy of `15,50 85,48 82,48 83,48` was refused 536 times in 1,000, and the hand that the tests simulate does worse, at 670. Even an exact trace can be refused if the pen misses the knot's corners.

**Broken-off strokes.** A model's *beginning* runs from its start to one of its corners, or for a third of its length or more. An opening flick or hook alone isn't one. A drawing copies a beginning if it would be good for it, drawn forwards. That beginning competes with the nearest model whose shape the drawing has, and wins if it's nearer by over 0.05%, even if the drawing would pass for its own whole stroke. The verdict is then `wrong_shape` for the model with the nearest beginning.

A stroke that's only a little short still passes. A model that the drawing is good for doesn't compete with its own beginnings. If the drawing is good for all of another model too, that one's beginning has to be nearer than this one's as well.

The points can't always settle what the child meant, so this rule has limits:
- A broken-off stroke that's at least as near to a whole model of its shape is taken for that model, and is blamed on the order or credited in its place. In 真, that happens to the top of the 横折 once it's about 6% too low, halfway to the 横 below it. Likewise, that 横 is called a broken-off 横折 once it's about 6% too high.
- If one model stroke lies along the beginning of another, this rule wins. An exact trace of the shorter one passes, as a tie, but a careful copy can be called the longer one broken off. The character isn't refused for that.
- A straight stroke passes with half its length, if it's within 13% of its place and no other stroke or beginning is nearer.
- A stub with under half the length of the shortest beginning isn't a copy of it. That's a sixth of a plain stroke.
- Rounding can decide between two beginnings that are equally near, so the one that's listed first isn't always named.

## How a child's placing is followed
A **placing** is a `size` and a shift, `right` and `down`. It puts x at 0.5 + size × (x − 0.5) + right, and y likewise. The size stays from 0.6 to 1.2, and the placed character stays inside the cell. The teacher's placing is size 1 with no shift, and a practice that isn't following never leaves it.

**Opening.** A round opens at the teacher's placing, unless you pass another to `start_following`, `resume_following` or `start_again_at`. Its size is brought into range, and reduced if the character is too big for the cell. Then its shift is changed as little as puts the character inside. It's refused if it isn't finite, or the practice isn't following.

**The fit.** After each credited stroke, the placing is fitted to all those credited in the round and not taken back.
- It's a least-squares fit of the models' centers to the centers of the child's strokes. Each stroke's own size counts too, and a dot's counts for little.
- The opening placing stands in for the strokes that aren't credited. It has a small weight in the size, and the placing stays near it while the strokes are no further off than a careful hand strays by chance. Both effects fade to nothing as the last stroke is credited.
- The result is brought into range and into the cell, as an opening placing is.

**Remarks.** Once the character is finished, it's `small` if the size is under 0.8, and `left`, `right`, `high` or `low` if the shift that way is over 5% of the cell. There are no remarks if no stroke was credited.

Following has these limits:
- The opening placing holds until a stroke is credited, since one stroke can't show whether it's too low or is the wrong stroke. So at the teacher's placing, the first stroke of a 春 at size 0.7 is taken for its second, and is an order mistake.
- Opening at the child's last placing, with `start_again_at(practice.placing())`, avoids that, but it refuses a child who heeds `small`. After a round of 三 at size 0.7, a full-size first stroke is the wrong shape. It can also shrink the outline round by round, if the child stops a little short of each stroke's end.
- The first stroke sets the size almost alone. One that's accepted though it's far too short, such as half a 横, looks like small writing, and full-size strokes after it can be refused. A short opening dot can spoil the round too: in 永, `44,8 50,13` sets the size to 0.81. Taking the stroke back undoes that.
- A character that fills the cell has little room to shift, so it may get no remark though the child's ink runs over the edge.

This is how many simulated characters in 100 were finished without a mistake, once their first stroke was accepted. Each of the twelve test characters was written 10,000 times, with each stroke up to 3% out of place on each axis, 15% off in size and 8 degrees off in slant.

| The careful child writes | All twelve | 真, the worst | All twelve, at the worst placing |
|-|-|-|-|
| In the teacher's place | 99.9 | 99.5 | |
| At size 0.7 to 1.1, shifted by up to 10%, with errors in proportion | 99.7 | 98.4 | 95.3, at size 0.7 and 10% left |
| The same, with errors as large as at full size | 98.7 | 93.4 | 91.5, at size 0.7, 10% left and 10% high |

In the last row, 3% is almost halfway to the next stroke of a small 真. 赢 gets 97.3 there, and the rest over 98.

The promise of 98 in 100 is over all the placings together, and a child who keeps to one can do worse. The last column is the worst of a grid of 150 placings, each opened at the teacher's, with at least 600 tries of each character that fits there. One character can do much worse still: 永 gets 72 at size 0.7 and 10% high, with errors in proportion.
