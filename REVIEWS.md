# Reviews

## 2027-01-07, at b92671f
Points are in hundredths of the cell, and `;` separates strokes. Each practice is fresh and not following, unless it says otherwise. 赢, 真, 三 and 十 are those in src/handwriting.tests.

**What I tried,** on a release build through the C++ classes:
- 34 characters, 21 of them new, with sharp and rounded corners: traced at several pen speeds, in a simulated hand, backwards, broken off, and joined to the next stroke.
- Hooks added, left off and mirrored, pen jitter of up to 0.7%, and the wrong kind of stroke in the right place.
- 4,000 random lessons with other orders, following, fill-ins and taking back, against a replay of just the strokes that were kept. I found nothing wrong with taking back.
- Empty, huge and non-finite input, moved-from objects, four threads, and strokes of a million points, which take about a second.

### Bugs
**1. A small, straight 竖钩 is credited as a 弯钩.**
- Input: the one model `44,10 53,30 56,55 54,78 50,90 40,83`, which is the 弯钩 of the ticket on wrong curves and bows 8.6%. Start at `outline`, and draw `52,30 52,76 45,71`.
- Right answer: `wrong_shape` 0. By rule 5 of NOTES.md, a bow of 8% less than the model's earns no credit, and README.md says that 竖钩 is told from 弯钩. The full-size `50,10 50,90 40,83` does get that.
- It gave `correct` 0, and lowered the stroke's level to `start_point`. It happens from about 52% to 58% of the model's size. Without a hook, the model `50,10 55,30 58,50 55,70 50,90` (a bow of 8%) accepts the straight `53,25 53,75`, at 62%. The pen's speed makes no difference.

**2. Half of one stroke, traced exactly, is credited as another or blamed on the order.**
- Input: in 赢, trace strokes 0 to 9 and draw `49,63 47,82`. That's the first leg of stroke 12, `49,63 47,82 36,95`, and about 9% from stroke 10, `40,56 40,79`.
- Right answer: a verdict on stroke 12, and no credit for stroke 10. README.md ("Place") and NOTES.md say that a good stroke is "no nearer to any other model or beginning of the same shape". The slightly shorter `49,63 47.2,80` gives `wrong_shape` 12, and the slightly longer `49,63 47,82 46,83.2` gives `wrong_order` 12.
- It gave `correct` 10, and lowered that stroke's level. In stroke 12's own turn, after strokes 0 to 11, it gives `wrong_order` 10, though the child began the right stroke in the right place. In a simulated hand, 600 of 2,000 copies were taken for stroke 10.
- The ticket's wording allows this, since a drawing that's good for its whole model isn't "broken off". But it's the harm that the ticket set out to end, and README.md's limits only cover a drawing that's at least as near to the other model.

**3. A child who traces at size 0.8 is told that it's small.** This one is minor.
- Input: follow 儿, `36,18 35,50 28,72 10,88; 60,14 59,72 62,82 70,86 86,85 90,82 90,66`, opened at (0.8, 0, 0). Trace each `placed_stroke` exactly, with each leg cut into equal steps of at most 0.5%.
- Right answer: no remarks. NOTES.md says "a child who traces at size 0.8 or a shift of 5% gets no remark", and there's none if the pen reports only the model's points.
- It ended at size 0.7996, with the remark `small`. Other characters, traced at (0.8, −5, −5), get `high` in the same way.

### For the owner to decide
README.md or NOTES.md names or implies each of these but the last, and each could hurt a pupil.

1. **A stroke with a corner is credited with a plainly wrong shape.** Its limit is only said to be "looser". Should missing corners and zigzags be refused? Each of these gives `correct`:

   | Model | Drawing |
   |-|-|
   | 口's 横折, `24,28 78,25 73,70` | A zigzag of 6% either way, `24,28 31,21 42,33 53,20 64,32 78,25 73,70` |
   | The same | An arc with no corner, `24,28 48,28 64,35 72,50 73,70` |
   | 阝's ear, `15,16 40,14 29,36 40,50 36,62 25,57` | A plain 横折钩, `15,16 40,14 37,62 25,57` |
   | 辶's 横折折撇, `8,42 24,40 20,52 26,64 22,76 10,79` | With no waist, `8,42 24,40 24,70 10,79` |
   | A 斜钩 with a hook of 19%, `55,8 60,45 72,73 89,90 92,71` | Dead straight, `55,8 89,90 92,71`. With hooks of 17%, it's refused. |

2. **A small 竖撇 isn't told from a 竖.** The band doesn't shrink with the model, so 赢's stroke 6, `14,55 14,78 6,95`, accepts the upright `12,55 12,95`.
3. **When following, a short first stroke can spoil the round for good.** In 三, `36,22 64,22` is accepted. A perfect stroke 1 in the teacher's place is then `wrong_order` 2, and six of them get it filled in and raise its saved level to `demonstration`. Taking back is then refused, and nothing has told the application that the first stroke was the cause.
4. **In a dense character, a stroke is credited in its neighbor's place.** In 真, after strokes 0 to 3, the top of the 横折 drawn again 6.5% low, `33,37.5 68,37.5`, gives `correct` 4. Where one model lies along another's beginning (`20,30 60,30 60,80; 20,30 60,30`), 78 in 100 careful copies of the shorter one are called the longer one broken off.
5. **An erased stroke keeps the lower level that it earned.** In 三 at `outline`, write stroke 0, take it back, fail it three times and start again. It now begins at `start_point`, though the child last needed a demonstration. This belongs with the open question in NOTES.md.
6. **Erasing puts off a fill-in without end.** In 三, a child who takes back and rewrites stroke 0 after every second mistake failed stroke 1 a hundred times, and was never moved on.
7. **A switched prompt can give less help than the stroke's own level.** Resume 十, with the order 1, 0 allowed, at `unaided` and `demonstration`. Drawing stroke 1 backwards asks for it at `start_point`.
8. **May two practices of one character run on two threads?** cpp/stroke_coach.hpp only says to use each from one thread at a time. But they share the character's `Frozen` values, and `stet doc C-API` says that such handles can't be used on two threads at once. I saw no failure in over a million attempts on four threads.

## 2027-01-07, again, at a3ac41d
This looks where the review above didn't. The code hasn't changed, so its bugs still stand. Points and practices are as above, and a placing is (size, shift right, shift down). 火, 小, 永, 三, 十 and the "careful hand" (`by_hand`) are those in src/handwriting.tests.

**What I tried,** on a release build through the C++ classes. The counts in the bugs come from Stet tests that I didn't commit.
- Strokes that end in two corners close together, and 15,000 random models traced exactly at several pen speeds.
- Following at fixed placings at the edges of rule 12, and over ten rounds that each open where the last one ended.
- Hooks that are left off or added while the stroke's end also leans, and one character written for another.
- I found nothing wrong with these, on 32 characters: a pen that rests and trembles, flicks of up to 2.5% or in both model and drawing, models in a teacher's shaky hand, and a fast pen with points 6% apart.
- Nor with 362,880 listed orders (about a second), 64 strokes, 45,000 practices in a row (no leak), or the header in two source files as C++17 and C++20.

### Bugs
**1. A narrow 竖弯钩 is refused, even when it's traced exactly.**
- Input: the one model `82,50 82,86 84,88 90,88 91,81`, a 竖弯钩 that's squeezed in at the right of a character, as in 概. Trace it exactly, with each leg cut into equal steps of at most 0.5%.
- Right answer: `correct` 0, by rules 7 and 11. NOTES.md excuses an exact trace only where a stroke "doubles back twice", and this one doubles back once.
- It gave `wrong_shape` 0. Six such traces get the stroke filled in, and its saved level goes from `unaided` to `demonstration`. Steps of 0.3%, 0.6%, 0.8%, 1.5% or 2% fail too, but 0.4%, 1% and the model's own points pass.
- The careful hand was refused 788 times in 2,000. With a square foot, it was 416 times for `82,50 82,88 90,88 88,82` and 140 for `82,50 82,88 90,88 90,81`, but never for the wider `82,50 82,88 94,88 94,81`. It happens with a foot of about 6% to 10%, with sharp or rounded corners, and to a 横折钩 with a drop of that length.

**2. A child who writes small, and left or high, isn't followed 98 times in 100.**
- Input: follow each of the twelve test characters from the teacher's placing, 2,000 times, in the careful hand with its errors in proportion. Write at one fixed placing, and count only the characters whose first stroke is accepted.
- Right answer: at least 98 in 100 have no mistake. Rule 12 promises that "at any allowed placing of size 0.7 to 1.1 with a shift of up to 10%". The owner confirmed taking the characters together, but hasn't said that of the placings, and a child keeps to about one placing.
- It gave these, where README.md has 99.7 for all placings together, and 98.6 for the worst character:

  | Written at | Without a mistake | The worst character |
  |-|-|-|
  | (0.7, −10, 0) | 95.5, or 11,962 of 12,526 | 火, 79.5 |
  | (0.7, −8, 0) | 96.5, or 14,788 of 15,324 | 火, 83.8 |
  | (0.7, 0, −10) | 97.0, or 19,854 of 20,461 | 永, 73.3 |
  | (0.7, −10, −10) | 97.0, or 17,682 of 18,235 | 谢, 80.3 |

- One case is 火 at (0.7, −10, 0). The first dot `20.9,38.9 26.2,52`, which is 10% too long and 0.7% out of place, is accepted. The perfect second dot `59.6,36 51.2,47.9` is then `wrong_shape` 1.

**3. A hook can be left off, or added.**
- Input: the one model `22,22 68,19 30,58 22,74 30,85 60,87 84,84 88,68`, which is 乙 with a hook of 16% that turns 69 degrees. Start at `outline`, and draw `22,22 68,19 30,58 22,74 30,85 60,87 84,80`. That has no hook, and its last leg rises 9 degrees more than the model's.
- Right answer: `wrong_shape` 0. NOTES.md says that "a hook can't be added, left off or turned the wrong way", and this one is far over its limits on length and angle.
- It gave `correct` 0, and lowered the stroke's level to `start_point`. The careful hand's copy of 乙 without the hook was credited 198 times in 2,000.
- The other way round, in 小 after strokes 0 and 1, `70,40 77,72 82,71` gives `correct` 2. That's a steep stroke with a right-angled hook of 5%, for the plain dot `70,40 87,66`. The pen's speed makes no difference to either.

### For the owner to decide
The tickets allow each of these, but each could hurt a pupil.

1. **A child who heeds `small` is marked wrong.** README.md suggests `start_again_at(practice.placing())`. Write 三 at (0.7, 0, 0), get `small`, and open the next round that way. A perfect, full-size stroke 0 is then `wrong_shape`, and six of them get it filled in and raise its level to `demonstration`. Eight of the twelve characters refuse a perfect first stroke there, and all twelve do from size 0.6.
2. **Opening at the last placing shrinks the outline round by round.** In 十, a child traces each stroke where it's shown, but stops at nine tenths of it. The size goes 0.87, 0.75, 0.66 and 0.6, and from the second round they're told `small` and `left`. Even the careful hand, tracing 三 with no bias, had a remark on its tenth round 58 times in 100.
3. **A short opening dot spoils the round, as a short 横 does.** README.md says that a dot's size "counts for little". Following 永, `44,8 50,13` is accepted and sets the size to 0.81. Perfect strokes 1 and 2 are then `wrong_shape`, though they pass without following.
4. **Another character gets full credit,** since no stroke is compared with the others. Every stroke is `correct` in each of these:

   | Model | Drawing |
   |-|-|
   | 土, `26,45 74,43; 50,14 50,82; 10,83 90,82` | 士, `17,45 83,43; 50,14 50,82; 26,83 74,82` |
   | 午, `36,8 20,36; 30,28 78,27; 8,56 92,55; 50,29 50,94` | 牛, whose last stroke is `50,10 50,94` |
   | 田, `20,20 20,82; 21,21 80,20 80,82; 22,50 78,50; 50,22 50,79; 22,80 78,80` | 由, whose stroke 3 is `50,4 50,79` |
