# Brush Stroke Order Coach
A library for a C++ application in which children practice Chinese characters on a pen display. The teacher supplies a character's model strokes. The application reports each stroke that a child draws, and the library says which stroke it was, what was wrong with it, and what to show next. Drawing and pen input stay with the application.

## Build it and run the demo
You need Stet and a C++17 compiler (GCC or Clang). The demo plays a pupil's first lesson on 火.

```sh
stet release stroke_coach.stet --lib c -o out
cc -O2 -c out/stroke_coach_rt.c -o out/runtime.o
c++ -std=c++17 -O2 -Iout -Icpp cpp/demo.cpp out/runtime.o out/libstroke_coach.a -pthread -o out/demo
out/demo
```

## Use it
Compile this in place of cpp/demo.cpp. [cpp/stroke_coach.hpp](cpp/stroke_coach.hpp) has the whole interface.

```cpp
#include <iostream>
#include "stroke_coach.hpp"
using namespace stroke_coach;

int main() {
  // 十 is written across, and then down. To allow the reverse too, add the argument {{1, 0}}.
  Character ten({{{0.12, 0.48}, {0.88, 0.48}}, {{0.50, 0.10}, {0.50, 0.92}}});
  auto practice = Practice::start(ten, Help::unaided);

  // The child begins with the downstroke.
  Feedback feedback = practice.attempt({{0.52, 0.12}, {0.51, 0.55}, {0.49, 0.90}});
  if (feedback.verdict == Verdict::wrong_order && feedback.next) {
    std::cout << "Not yet. Start with stroke " << feedback.next->stroke << ".\n";  // Stroke 0
  }
}
```

Points are fractions of the character's square cell, from (0, 0) at the top left to (1, 1) at the bottom right. Strokes are numbered from 0. Bad input throws `stroke_coach::Error`, and changes nothing.

A character shares data with the practices that are made from it. Sharing one among threads is tested, but not promised, so give each thread its own.

Each attempt gets a **verdict** (`correct`, `wrong_order`, `wrong_direction`, `wrong_shape` or `unrecognized`), an **action**, and the **next prompt**, which is empty once the character is finished.

| Action | What the application does |
|-|-|
| `accept` | Keeps the child's ink. |
| `hint` | Erases it, and shows the next prompt's start point or outline. |
| `demonstrate` | Erases it, and animates the next prompt's stroke. |
| `move_on` | Erases it, and draws the stroke `fill_in` for the child, who is stuck. |

A prompt names a stroke and a level of **help**: `unaided`, `start_point`, `outline` or `demonstration`. Each stroke has its own level, which falls as the child improves. Call `start_again()` for another round. To carry on another day, save `help_levels()` and pass it to `Practice::resume`.

## Taking back a stroke
For an eraser button, `take_back()` removes the last accepted stroke. It says which model stroke that was, and what to ask for next.

```cpp
practice.attempt({{0.14, 0.50}, {0.86, 0.46}});  // It's accepted, but the child doesn't like it.
try {
  TakenBack taken = practice.take_back();
  std::cout << "Erase stroke " << taken.stroke << ", and ask for " << taken.next.stroke << ".\n";
} catch (const CannotTakeBack &refusal) {
  bool is_empty = refusal.reason == CannotTakeBack::Reason::cell_empty;
  std::cout << (is_empty ? "There's nothing to rub out.\n" : "The coach wrote that one.\n");
}
```

A new turn begins from the strokes that are left, and the placing is exactly what it was before that stroke. Mistakes since then leave no ink, so they're passed over. It can be repeated back to the empty cell, and works on a finished character, which is then unfinished and has no remarks.

It's refused if the cell is empty (`cell_empty`), as it is in a new round, or if the last stroke in it was filled in (`filled_in`). `CannotTakeBack` is an `Error`, and changes nothing.

The stroke leaves `credited()` until it's rewritten. Taking back isn't a mistake, forgets none, and doesn't change `help_levels()`. Rewriting a stroke can't lower its help a second time in the round. A stroke that was right at its first try keeps its lower level for next time unless it's then filled in, though mistakes after erasing it still raise the help within the round.

## Following the child's placing
Young children write small or off center. To allow for that, begin with `Practice::start_following` or `Practice::resume_following`, in place of `start` or `resume`.

```cpp
auto practice = Practice::start_following(ten, Help::outline);

// The child writes small and high.
Feedback feedback = practice.attempt({{0.22, 0.41}, {0.78, 0.41}});
Stroke outline = practice.placed_stroke(feedback.next->stroke);  // This joins the child's ink.
practice.attempt(outline);
std::vector<Remark> remarks = practice.remarks();  // small and high

// The next round, or another character, can open where this one ended.
practice.start_again_at(practice.placing());
```

A **placing** is a `size` and a shift, `right` and `down`. It puts x at 0.5 + size × (x − 0.5) + right, and y likewise. The size stays from 0.6 to 1.2, and the placed character stays inside the cell. The teacher's placing is size 1 with no shift, and a practice that isn't following never leaves it. Draw hints, demonstrations and fill-ins from `placed_stroke`, and read it again whenever a stroke is accepted or taken back.

**Opening.** A round opens at the teacher's placing, unless you pass another to `start_following`, `resume_following` or `start_again_at`. Its size is brought into range, and reduced if the character is too big for the cell. Then its shift is changed as little as puts the character inside. It's refused if it isn't finite, or the practice isn't following.

**The fit.** After each credited stroke, the placing is fitted to all those credited in the round and not taken back.
- It's a least-squares fit of the models' centers to the centers of the child's strokes. Each stroke's own size counts too, and a dot's counts for little.
- The opening placing stands in for the strokes that aren't credited. It has a small weight in the size, and the placing stays near it while the strokes are no further off than a careful hand strays by chance. Both effects fade to nothing as the last stroke is credited.
- The result is brought into range and into the cell, as an opening placing is.

**Remarks.** Once the character is finished, `remarks()` has `small` if the size is under 0.8, and `left`, `right`, `high` or `low` if the shift that way is over 5% of the cell. There are none if no stroke was credited. A remark isn't a mistake, and changes no help or credit.

Following has these limits:
- **The opening placing holds until a stroke is credited,** since one stroke can't show whether it's too low or is the wrong stroke. So at the teacher's placing, the first stroke of a 春 at size 0.7 is taken for its second, and is an order mistake. Opening at the child's last placing avoids that.
- The first stroke sets the size almost alone. One that's accepted though it's far too short, such as half a 横, looks like small writing, and full-size strokes after it can be refused. Taking it back undoes that.
- A character that fills the cell has little room to shift, so it may get no remark though the child's ink runs over the edge.

This is how many simulated characters in 100 were finished without a mistake, once their first stroke was accepted. Each of the twelve test characters was written 10,000 times, with each stroke up to 3% out of place on each axis, 15% off in size and 8 degrees off in slant.

| The careful child writes | All twelve | 真, the worst | All twelve, at the worst placing |
|-|-|-|-|
| In the teacher's place | 99.9 | 99.5 | |
| At size 0.7 to 1.1, shifted by up to 10%, with errors in proportion | 99.7 | 98.4 | 95.3, at size 0.7 and 10% left |
| The same, with errors as large as at full size | 98.7 | 93.4 | 91.5, at size 0.7, 10% left and 10% high |

In the last row, 3% is almost halfway to the next stroke of a small 真. 赢 gets 97.3 there, and the rest over 98.

The promise of 98 in 100 is over all the placings together, and a child who keeps to one can do worse. The last column is the worst of a grid of 150 placings, each opened at the teacher's, with at least 600 tries of each character that fits there. One character can do much worse still: 永 gets 72 at size 0.7 and 10% high, with errors in proportion.

## How a stroke is judged
Lengths here are percentages of the cell's side. A drawing is judged with the current placing undone, so each limit shrinks or grows with the size.

**Place.** Each stroke is judged by its place in the cell. Without following, no allowance is made for a whole character that's written small or off center. A good stroke is on average within 13% of its model, and no nearer to any other model of the same shape, or to another's beginning as described below. So in a dense character, a stroke that's over halfway to its neighbor is taken for that neighbor, and is blamed on the order or credited in its place. A perfect 真 that's written 5% too low, or 春 at 80% of its size, has two strokes blamed on the order.

**Curve.** If a model has no corner apart from its hooks, it's moved, turned and scaled to lie on the drawing, and the hooks of both are left aside. The drawing then has to stay within a band 5.5% wide along it. So the limit is a bow of a little under 6% more or less than the model's, or a zigzag of a little under 3% either way. That tells 竖 from 竖撇, and 竖钩 from 弯钩. The band narrows for a drawing that's under 84% of its model's size, to 5% at 70%. A short stroke has less room too. A drawing that's flatter than its model is also enlarged to the model's size, so that it can't hide a missing bow by being small. There its band is 5.5% if it's straight, and rises to 8.5% as it nears the model's bow. That goes for each leg of a stroke with corners too.

**Corners.** If a model has a corner apart from its hooks, each leg and each corner is judged by itself, so the legs may be longer or shorter than the model's.
- A right angle may be rounded off until the drawing passes about 8.5% inside it. That's measured as the turn that's lost over 25% on each side, or over the shorter leg. So a sharp corner between long legs may be up to 27 degrees blunter than the model's.
- A leg has to stay within a band 7.5% wide, from one of its ends to the other. That's a bow of 7.5%, or a zigzag of 3.75% either way. For a leg under 33% long the band is 23% of its length, and at least 5%.
- A leg between two corners may slant by 25 degrees, and a short one by a little more.
- Faults add up. On a large stroke, rounding of 4% passes, and so does a waver of 2%, but both together are occasionally refused.
- A very lopsided cut across a corner is judged as a leg that sags, and may pass. So may a single zigzag on a leg that's under 22% long, or a bend that's left out if it's too gentle to be a corner, like the waist of a small 辶.

**Hooks.** A hook is measured against its own stem, so one that's left off, added or turned the wrong way is the wrong shape however the stroke's end leans. NOTES.md says what counts as a hook or a flick. A last leg that leans so far that it makes a corner of its own can do for one.

**Traces.** Points that the pen goes straight through are left out, so a drawing gets the same answer however many the pen reports along its lines. A pen that misses the corners of a tiny knot can still be misjudged, though rarely.

**Broken-off strokes.** A model's *beginning* runs from its start to one of its corners, or for a third of its length or more. An opening flick or hook alone isn't one. A drawing copies a beginning if it would be good for it, drawn forwards. That beginning competes with the nearest model whose shape the drawing has, and wins if it's nearer by over 0.05%, even if the drawing would pass for its own whole stroke. The verdict is then `wrong_shape` for the model with the nearest beginning.

A stroke that's only a little short still passes. A model that the drawing is good for doesn't compete with its own beginnings. If the drawing is good for all of another model too, that one's beginning has to be nearer than this one's as well.

The points can't always settle what the child meant, so this rule has limits:
- A broken-off stroke that's at least as near to a whole model of its shape is taken for that model, and is blamed on the order or credited in its place. In 真, that happens to the top of the 横折 once it's about 6% too low, halfway to the 横 below it. Likewise, that 横 is called a broken-off 横折 once it's about 6% too high.
- If one model stroke lies along the beginning of another, this rule wins. An exact trace of the shorter one passes, as a tie, but a careful copy can be called the longer one broken off. The character isn't refused for that.
- A straight stroke passes with half its length, if it's within 13% of its place and no other stroke or beginning is nearer.
- A stub with under half the length of the shortest beginning isn't a copy of it. That's a sixth of a plain stroke.

## What's proved
These hold for every character and every sequence of attempts and takings back. The proofs stop at the geometry, which is only tested. They trust the code to undo a placing, to measure lengths and distances, and to say whether a drawing has a model's shape or copies its beginning. So it isn't proved that a well-drawn stroke passes, or that a badly drawn one fails. The limits above name some bad ones that pass.

**The teacher's character**
- It's refused just when it has no strokes, a stroke leaves the cell, is shorter than 2% of it or lies within 1% of an earlier one, or an order doesn't have each stroke exactly once. The refusal names a stroke or an order that has that fault.
- Model i is made from the teacher's stroke i. The acceptable orders are the standard one and the teacher's, with none lost or added.

**Verdicts,** of the drawing with the current placing undone
- A drawing is matched to the nearest model that it has the shape of, in either direction, unless a beginning that it copies wins, as "Broken-off strokes" says. Then it's matched to the nearest beginning. Whose turn it is plays no part.
- Failing both, it's matched to the nearest model within 22% of the cell. If there's none, it's unrecognized.
- A drawing that's matched to a beginning is the wrong shape for that model, so it's never credited or blamed on the order.
- A drawing that copies one stroke's beginning is never credited as another stroke, or blamed on the order, if that beginning is over 0.05% nearer than both the other stroke and any beginning of it that the drawing copies.
- No stroke is good that's over 13% of the cell from its model.
- A good stroke is accepted if the standard order or one that the teacher listed has it next, and otherwise is reported as an order mistake. Nothing else is accepted, or blamed on the order.
- A match with a whole model that isn't good is reported as the wrong direction if it would be good from its other end, and otherwise as the wrong shape. Each verdict names the stroke that was matched.
- `credited()` has only accepted strokes, and none twice. A stroke that's taken back and rewritten gets a second `correct`, so keep score from `credited()`, and not from the verdicts.
- An attempt is refused just when it has no points, has one that isn't finite, or comes after the last stroke. That changes nothing.

**Prompts and help**
- The coach only asks for a stroke that an acceptable order has next, and only finishes when each stroke has been written or filled in, once.
- A turn begins with the next stroke of the first listed order that fits, at the level of help that it began the round with, raised by any mistakes that it has had since. The prompt only switches to another acceptable stroke when the child draws that one backwards or badly, and never once a demonstration is showing.
- Each mistake raises the prompt's help by exactly one level, up to a demonstration. If the prompt switches strokes, that can be more or less than the new stroke's own level.
- The coach moves on just when the child fails their third try at a demonstration in one turn, and it fills in the stroke that was demonstrated. So no turn takes more than six attempts.
- Each mistake counts against one stroke: the acceptable one that the child drew backwards or badly, or else the one that was asked for.
- A stroke that's accepted with no mistake against it in this round begins with one level less help next time than it began this time, down to none. It keeps that level whether it's then erased, mistaken or rewritten, unless it's filled in. Nothing else lowers a stroke's level.
- Any other stroke that's accepted next begins one level below where its mistakes raised it, but no lower than it began this time. One that was filled in next begins with a demonstration. No other stroke's level changes.

**The placing**
- Its size is always from 0.6 to 1.2. A placed stroke has each of the teacher's points where the placing puts it, to a billionth of the cell, and none is outside the cell. Asking for one is refused just when there's no such stroke.
- Within a round, only crediting a stroke or taking one back moves the placing. Where a credited stroke moves it to is only tested.
- Without following, it's always the teacher's, and undoing that changes no point. `start_again` goes back to the teacher's.
- An opening placing is refused just when it isn't finite or the practice isn't following, and that changes nothing. That it's changed as little as possible is only tested.
- There are no remarks before the end, or if no stroke was credited. Otherwise there's each one whose limit the final placing is past, and no other.

**Taking back**
- It removes the last accepted stroke and its credit, and no other, and names that stroke. A new turn begins, with the prompt that it returns and three fresh tries at a demonstration. So a child who keeps erasing can put off a fill-in.
- Afterwards, the placing is exactly what it was just before that stroke was accepted, and any drawing gets the verdict that it would have got then. That holds whatever was drawn or taken back in between. That the erased ink plays no part in later fits is only tested.
- It's refused just when the cell is empty or its last stroke was filled in, and says which. That changes nothing.
- It changes no stroke's level, or the mistakes that count against it. However often a stroke is rewritten, its level falls by at most one in a round.

The Stet code doesn't panic. Running out of memory still ends the process.

## What's only tested
- **The geometry:** resampling the pen's points, measuring lengths and distances, judging shape, curve and hooks, and finding corners and beginnings. So it's only tested that a well-drawn stroke is found good, and that a badly drawn one isn't.
  - The limits on place, length, slant, bend, curve, corners, flicks, hooks and model strokes each have a test just inside and just outside.
  - Bows and zigzags are tried on generated strokes, straight and curved, with and without hooks. A missing bow is tried from 52% to 130% of the model's size.
  - Rounded corners, zigzags, wavers and uneven legs are tried on generated strokes with one or two corners, whose legs are at least 22% long.
  - Hooks are left off and added on generated strokes whose ends lean by up to 25 degrees.
  - Each stroke of the twelve characters below is broken off at its corners and all along its last two thirds. It's never taken for another stroke, and is the wrong shape unless it's still good for its whole model.
  - Strokes with flicks and small hooks at either end are traced exactly at several pen speeds, and so are generated ones whose tips double back. Narrow 竖弯钩 are tried in a simulated hand.
  - Simulated handwriting is tried on twelve characters of up to 17 strokes, including the dense 真, 春, 谢 and 赢, and on ten pairs of easily confused strokes. Their models were sketched by hand. Nothing has been tried on real children's writing, and the tolerances stand until there's a trial with pupils.
- **Following:** the fit, and undoing a placing other than the teacher's.
  - At least 98 in 100 of 1,200 simulated characters have to finish without a mistake, for each row of the table above, over all the placings together. The rates at the worst placing were measured once, and no test checks them.
  - At generated placings, a stroke that's traced where it's shown is accepted in its turn and is an order mistake out of it, and a drawing gets the answer that it would with the placing undone.
  - In generated lessons, the fit after a stroke is taken back is the one that it would have been without that stroke.
- The C++ classes. test/hosts.sh runs cpp/tests.cpp and the demo under the address and undefined-behavior sanitizers.

## What's checked at run time
The C++ classes refuse an unknown help level, such as one from a damaged save.

[NOTES.md](NOTES.md) has the smaller rules.
