# Reviews

## 2027-01-07, at b92671f
Points are in hundredths of the cell, and `;` separates strokes. Each practice is fresh and not following, unless it says otherwise. 赢, 真, 三 and 十 are those in src/handwriting.tests.

**What I tried,** on a release build through the C++ classes:
- 34 characters, 21 of them new, with sharp and rounded corners: traced at several pen speeds, in a simulated hand, backwards, broken off, and joined to the next stroke.
- Hooks added, left off and mirrored, pen jitter of up to 0.7%, and the wrong kind of stroke in the right place.
- 4,000 random lessons with other orders, following, fill-ins and taking back, against a replay of just the strokes that were kept. I found nothing wrong with taking back.
- Empty, huge and non-finite input, moved-from objects, four threads, and strokes of a million points, which take about a second.

### Bugs
**1. A small, straight 竖钩 is credited as a 弯钩.**
- Input: the one model `44,10 53,30 56,55 54,78 50,90 40,83`, which is the 弯钩 of the ticket on wrong curves and bows 8.6%. Start at `outline`, and draw `52,30 52,76 45,71`.
- Right answer: `wrong_shape` 0. By rule 5 of NOTES.md, a bow of 8% less than the model's earns no credit, and README.md says that 竖钩 is told from 弯钩. The full-size `50,10 50,90 40,83` does get that.
- It gave `correct` 0, and lowered the stroke's level to `start_point`. It happens from about 52% to 58% of the model's size. Without a hook, the model `50,10 55,30 58,50 55,70 50,90` (a bow of 8%) accepts the straight `53,25 53,75`, at 62%. The pen's speed makes no difference.

**2. Half of one stroke, traced exactly, is credited as another or blamed on the order.**
- Input: in 赢, trace strokes 0 to 9 and draw `49,63 47,82`. That's the first leg of stroke 12, `49,63 47,82 36,95`, and about 9% from stroke 10, `40,56 40,79`.
- Right answer: a verdict on stroke 12, and no credit for stroke 10. README.md ("Place") and NOTES.md say that a good stroke is "no nearer to any other model or beginning of the same shape". The slightly shorter `49,63 47.2,80` gives `wrong_shape` 12, and the slightly longer `49,63 47,82 46,83.2` gives `wrong_order` 12.
- It gave `correct` 10, and lowered that stroke's level. In stroke 12's own turn, after strokes 0 to 11, it gives `wrong_order` 10, though the child began the right stroke in the right place. In a simulated hand, 600 of 2,000 copies were taken for stroke 10.
- The ticket's wording allows this, since a drawing that's good for its whole model isn't "broken off". But it's the harm that the ticket set out to end, and README.md's limits only cover a drawing that's at least as near to the other model.

**3. A child who traces at size 0.8 is told that it's small.** This one is minor.
- Input: follow 儿, `36,18 35,50 28,72 10,88; 60,14 59,72 62,82 70,86 86,85 90,82 90,66`, opened at (0.8, 0, 0). Trace each `placed_stroke` exactly, with each leg cut into equal steps of at most 0.5%.
- Right answer: no remarks. NOTES.md says "a child who traces at size 0.8 or a shift of 5% gets no remark", and there's none if the pen reports only the model's points.
- It ended at size 0.7996, with the remark `small`. Other characters, traced at (0.8, −5, −5), get `high` in the same way.

### For the owner to decide
README.md or NOTES.md names or implies each of these but the last, and each could hurt a pupil.

1. **A stroke with a corner is credited with a plainly wrong shape.** Its limit is only said to be "looser". Should missing corners and zigzags be refused? Each of these gives `correct`:

   | Model | Drawing |
   |-|-|
   | 口's 横折, `24,28 78,25 73,70` | A zigzag of 6% either way, `24,28 31,21 42,33 53,20 64,32 78,25 73,70` |
   | The same | An arc with no corner, `24,28 48,28 64,35 72,50 73,70` |
   | 阝's ear, `15,16 40,14 29,36 40,50 36,62 25,57` | A plain 横折钩, `15,16 40,14 37,62 25,57` |
   | 辶's 横折折撇, `8,42 24,40 20,52 26,64 22,76 10,79` | With no waist, `8,42 24,40 24,70 10,79` |
   | A 斜钩 with a hook of 19%, `55,8 60,45 72,73 89,90 92,71` | Dead straight, `55,8 89,90 92,71`. With hooks of 17%, it's refused. |

2. **A small 竖撇 isn't told from a 竖.** The band doesn't shrink with the model, so 赢's stroke 6, `14,55 14,78 6,95`, accepts the upright `12,55 12,95`.
3. **When following, a short first stroke can spoil the round for good.** In 三, `36,22 64,22` is accepted. A perfect stroke 1 in the teacher's place is then `wrong_order` 2, and six of them get it filled in and raise its saved level to `demonstration`. Taking back is then refused, and nothing has told the application that the first stroke was the cause.
4. **In a dense character, a stroke is credited in its neighbor's place.** In 真, after strokes 0 to 3, the top of the 横折 drawn again 6.5% low, `33,37.5 68,37.5`, gives `correct` 4. Where one model lies along another's beginning (`20,30 60,30 60,80; 20,30 60,30`), 78 in 100 careful copies of the shorter one are called the longer one broken off.
5. **An erased stroke keeps the lower level that it earned.** In 三 at `outline`, write stroke 0, take it back, fail it three times and start again. It now begins at `start_point`, though the child last needed a demonstration. This belongs with the open question in NOTES.md.
6. **Erasing puts off a fill-in without end.** In 三, a child who takes back and rewrites stroke 0 after every second mistake failed stroke 1 a hundred times, and was never moved on.
7. **A switched prompt can give less help than the stroke's own level.** Resume 十, with the order 1, 0 allowed, at `unaided` and `demonstration`. Drawing stroke 1 backwards asks for it at `start_point`.
8. **May two practices of one character run on two threads?** cpp/stroke_coach.hpp only says to use each from one thread at a time. But they share the character's `Frozen` values, and `stet doc C-API` says that such handles can't be used on two threads at once. I saw no failure in over a million attempts on four threads.
