# Notes

## Open questions
- **Should a lopsided cut across a corner be refused?** One straight line that starts far along one leg and meets the other near the corner can pass 12% inside it, and still leave a sharp corner of 60 degrees or more. That can't be told from a leg that sags a little, so for now it's judged as one, and may pass. Even cuts are refused, and so are all but the most lopsided curves.

## Rules that must always hold
1. A stroke that's good at the current placing, but out of turn, is reported as an order mistake.
2. Any order that the teacher lists passes, and no other does.
3. Each mistake raises the help by exactly one level, up to a demonstration. That includes the first, whatever its kind.
4. Each model stroke is credited only once in a round, and only when the child drew it well. One that's taken back loses its credit until it's rewritten.
5. A stroke with the wrong curve, corner or hook earns no credit. If its model has no corner apart from a hook, that's one that bows 8% of the cell more or less than the model, or zigzags 5% either way. If it has one, it's one that rounds off about a right angle and passes 12% inside it, or has a leg that zigzags 5% either way. A bow of 8% can't be left out at any size. These are with the placing undone.
6. A drawing that's matched to a model's beginning is never credited, or blamed on the order. A beginning that's nearer wins over another model, even if the drawing would pass for its own whole stroke.
7. A careful child's whole stroke is accepted in its turn, and is an order mistake out of turn, in dense characters too. Where one model stroke lies along another's beginning, rule 6 wins. In a practice that's following, this holds at the current placing, and rule 12 says how well that's found.
8. A child who gets a stroke right at the first try gets less help with it next time, unless it's then filled in. That holds whether it's erased, mistaken, rewritten or never rewritten. Its level falls by at most one in a round, however often it's rewritten.
9. A child is never stuck on one stroke forever, and is never moved on without a demonstration.
10. Within a round, only crediting a stroke or taking one back moves the placing. Its size stays from 0.6 to 1.2, and the placed character never leaves the cell. Without following, it's always the teacher's.
11. A child who traces the prompted stroke exactly where it's shown is accepted at any pen speed, within the limits that apply at the teacher's placing.
12. Once their first stroke is accepted, at least 98 in 100 characters are finished without a mistake by a careful child who's being followed. That's over all the allowed placings of size 0.7 to 1.1 with a shift of up to 10% on each axis together, and in the teacher's place. Both are over all the test characters together, dense ones included.
13. A remark isn't a mistake, and changes no help or credit.
14. Taking back removes the last accepted stroke, and no other. It never removes a fill-in, or reaches past one or into an earlier round.
15. After a stroke is taken back, the placing is exactly what it was just before that stroke was accepted, and any drawing gets the verdict that it would have got then. The erased ink plays no part in any later fit.
16. Taking back isn't a mistake, and a refusal to take back changes nothing.

## Other rules
- A drawing is judged with the current placing undone, so each limit on a drawing below shrinks or grows with the placing's size.
- Whether a practice is following is chosen when it starts or resumes, and lasts for all its rounds. A placing isn't saved with the help levels.
- A placing that's given to a practice that isn't following is refused for that reason, even if it's the teacher's or isn't finite.
- A fitted placing is rounded to four decimal places before it's brought inside the cell, so a child who traces at size 0.8 or a shift of 5% gets no remark.
- Remarks come in the order size, across, down.
- Moving on is a fill-in without credit, after three failed tries at a demonstration. The end of a character is reported separately, as there being no next prompt.
- The tolerances were chosen on simulated handwriting, and stand until there's a trial with pupils.
- The order in which the teacher supplies the strokes is always acceptable. The child has to follow one order throughout, and can't mix two.
- The prompt follows the first listed order that fits what's written. If the child draws another acceptable stroke backwards or badly, the help switches to that one, unless a demonstration is already showing.
- A drawing is matched to the nearest model that it has the shape of, in either direction, or whose beginning it's a broken-off copy of. README.md says which wins, and how a stroke that's only a little short still passes. Failing both, it's matched to the nearest that it's close to. Whose turn it is plays no part.
- Position counts. A good stroke is on average within 13% of the cell (about an eighth) of its model, and no nearer to any other model of the same shape. One that's over 22% from every model is unrecognized, unless it's a broken-off copy.
- A hook can't be added, left off or turned the wrong way, however the stroke's end leans. A flick of under about 3% of the cell isn't a hook, and nor is a turn of under 60 degrees. A blunt hook has to be longer: 4% at a right angle, and 5% at 70 degrees. A hook that ends within 1% of its stem, in the model or in the drawing, counts as being on either side.
- A hook that's only just one may be copied by a turn that's up to 30 degrees blunter, or by a flick of 55% of its length. The same goes for a hook that's drawn for such a turn or flick in the model.
- A corner is a turn of over 60 degrees, measured over 6% of the cell on each side. What follows a model's last corner is a hook if it's under 18% of the cell, and what comes before its first is one if it's under 10%, or 14% if it folds back by over 110 degrees. Either has to be under a third of the stroke too, unless it's an opening flick.
- Beginnings are tried at each corner, at the drawing's own length, and at 48 evenly spaced places in the model's last two thirds. If two models' beginnings are equally near, the one that's listed first is named.
- An end that turns too little to be a hook is part of the stroke's curve, so one that's 8% long and turns 59 degrees is the wrong shape.
- The last tenth of a ring such as 〇 is left out when its curve is judged, so it may pass its start on either side.
- A flick in the teacher's model counts as part of it, and leaves less room for the child's. If both have one, 2% each is forgiven.
- A movement of under 1.5% of the cell is trembling. The application should smooth a pen that jitters more than that. A drawing that stays that near its model's line from start to end is a trace, and only its length and overall form can count against it.
- Drawing a stroke again once it's written is an order mistake. A backwards or misshapen stroke is reported as that, even if it's also out of turn.
- A tap or a stray mark is a mistake, so the application should filter out accidental touches. A child's stroke may leave the cell.
- A mistake counts against the acceptable stroke that the child drew backwards or badly, or else against the one that was asked for. It raises that stroke's own help by a level until it's written, even if the child writes another one first.
- If a mistake counts against a stroke before it's first accepted, it next begins one level below where its mistakes raised it, but no lower than it began this time. One that was filled in next begins with a demonstration.
- Taking back changes no saved level, and forgets no mistake, on that stroke or any other. The new turn has the help that its stroke began the round with, raised by that stroke's mistakes, and three fresh tries at a demonstration.
- A rewritten stroke that wasn't right at its first try has its next level worked out afresh, from the level that it began the round with and all its mistakes in the round.
- Starting again forgets the mistakes on a stroke that hasn't been written since it had them.
- Help levels belong to one character. The application chooses the level that a new character begins with.
- A model stroke is refused if it leaves the cell, is shorter than 2% of it, or lies within 1% of an earlier stroke in either direction.
