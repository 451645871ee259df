# Notes

## Rules that must always hold
1. A stroke that's good at the current placing, but out of turn, is reported as an order mistake.
2. Any order that the teacher lists passes, and no other does.
3. Each mistake raises the help by exactly one level, up to a demonstration. That includes the first, whatever its kind.
4. Each model stroke is credited only once in a round, and only when the child drew it well. One that's taken back loses its credit until it's rewritten.
5. A stroke with the wrong curve, corner or hook earns no credit, within README.md's [limits on shape](README.md#how-a-stroke-is-judged). One of those is that a very lopsided cut across a corner is judged as a leg that sags. The figures here are with the placing undone.
   - If its model has no corner apart from a hook, a stroke is wrong that bows 8% of the cell more or less than the model, or zigzags 5% either way.
   - If its model has one, a stroke is wrong that rounds off about a right angle and passes 12% inside it, or has a leg that zigzags 5% either way.
   - A bow of 8% can't be left out at any size.
6. A drawing that's matched to a model's beginning is never credited, or blamed on the order. A beginning that's nearer wins over another model, even if the drawing would pass for its own whole stroke.
7. A careful child's whole stroke is good at the current placing, in dense characters too, and so is an exact trace of what's shown, at any pen speed. README.md gives the limits. Where one model stroke lies along another's beginning, rule 6 wins.
8. A child who gets a stroke right at the first try gets less help with it next time, unless it's then filled in. That holds whether it's erased, mistaken, rewritten or never rewritten. Its level falls by at most one in a round, however often it's rewritten.
9. A child is never stuck on one stroke forever, and is never moved on without a demonstration.
10. Within a round, only crediting a stroke or taking one back moves the placing. Its size stays from 0.6 to 1.2, and the placed character never leaves the cell. Without following, it's always the teacher's.
11. Once their first stroke is accepted, at least 98 in 100 characters are finished without a mistake by a careful child who's being followed. That's over all the allowed placings of size 0.7 to 1.1 with a shift of up to 10% on each axis together, and in the teacher's place. Both are over all the test characters together, dense ones included.
12. Taking back removes the last accepted stroke, and no other. It never removes a fill-in, or reaches past one or into an earlier round. Afterwards, the placing is exactly what it was just before that stroke was accepted, and any drawing gets the verdict that it would have got then. The erased ink plays no part in any later fit.
13. A remark, a taking back and a refusal aren't mistakes. A remark changes no help or credit, and a refusal changes nothing.

## Other rules

### Verdicts
- The child has to follow one acceptable order throughout, and can't mix two.
- Drawing a stroke again once it's written is an order mistake. A backwards or misshapen stroke is reported as that, even if it's also out of turn.
- A tap or a stray mark is a mistake, so the application should filter out accidental touches. A child's stroke may leave the cell.

### Prompts and help
- A turn begins with the next stroke of the first listed order that fits what's written. It has the help that this stroke began the round with, raised by the stroke's own mistakes, and three fresh tries at a demonstration.
- A mistake counts against the acceptable stroke that the child drew backwards or badly, or else against the one that was asked for. It raises that stroke's own help by a level, even if the child then writes another one first.
- The prompt switches to the stroke that a mistake counts against, unless a demonstration is already showing. Its help is one level above the last prompt's, which can be more or less than that stroke's own.
- Each time that a stroke that wasn't right at its first try is accepted, its next level is worked out afresh. That's one below where all its mistakes in the round have raised it, but no lower than it began the round. A stroke that's filled in next begins with a demonstration.
- Starting again forgets the mistakes on a stroke that hasn't been written since it had them.

### Shape
- A movement of under 1.5% of the cell is trembling. The application should smooth a pen that jitters more than that. A drawing that stays that near its model's line from start to end is a trace, and only its length and overall form can count against it.
- A corner is a turn of over 60 degrees, measured over 6% of the cell on each side. What follows a model's last corner is a hook if it's under 18% of the cell, and what comes before its first is one if it's under 10%, or 14% if it folds back by over 110 degrees. Either has to be under a third of the stroke too, unless it's an opening flick.
- A flick of under about 3% of the cell isn't a hook. A blunt hook has to be longer: 4% at a right angle, and 5% at 70 degrees. A flick in the teacher's model counts as part of it, and leaves less room for the child's. If both have one, 2% each is forgiven.
- An end that turns by under 60 degrees isn't a hook but part of the stroke's curve, so one that's 8% long and turns 59 degrees is the wrong shape.
- A hook that's only just one may be copied by a turn that's up to 30 degrees blunter, or by a flick of 55% of its length. The same goes for a hook that's drawn for such a turn or flick in the model.
- A hook that ends within 1% of its stem, in the model or in the drawing, counts as being on either side.
- The last tenth of a ring such as 〇 is left out when its curve is judged, so it may pass its start on either side.
- Beginnings are tried at each corner, at the drawing's own length, and at 48 evenly spaced places in the model's last two thirds. If two models' beginnings are equally near, the one that's listed first is named, unless rounding decides between them.

### Following and saving
- Whether a practice is following is chosen when it starts or resumes, and lasts for all its rounds.
- A placing that's given to a practice that isn't following is refused for that reason, even if it's the teacher's or isn't finite.
- A fitted placing is rounded to four decimal places before it's brought inside the cell, so a child who traces at size 0.8 or a shift of 5% gets no remark.
- Remarks come in the order size, across, down.
- Help levels belong to one character, and don't include a placing. The application chooses the level that a new character begins with.
