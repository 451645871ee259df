# Notes

## Open questions
- **Does the first mistake raise the help, or only the ones after it?** The spec says "per repeated mistake". Here every mistake in a turn raises it by one level, including the first, and whether or not it's of the same kind as the last.
- **What does "move on" mean?** Here it's what the coach does when a child is stuck. After three failed tries with a demonstration, the application fills the stroke in, it earns no credit, and the next stroke is prompted. The end of a character is reported separately, as there being no next prompt.
- **Should the coach allow for a character that's written small or off center?** Here each stroke is judged by its place in the cell. So a child who writes 真 perfectly but 5% too low, or 春 at 80% of its size, has two strokes taken for their neighbors and blamed on the order. A stroke can be credited out of turn in the same way. The alternative is to move and scale the models to fit the strokes accepted so far, and the application would then have to move its hints to match.
- **What is a stroke that's broken off?** Here a drawing is only compared with whole models. So the first half of 十's 横 is unrecognized, two thirds of 春's 撇 is a misshapen 横, and the top of 真's 横折 is a good stroke out of turn, namely the 横 12% below it. The alternative is to match the beginnings of models too, which would call some good strokes misshapen when they're a little out of place.
- **How good is a good stroke?** The spec gives no tolerances and no samples. The ones here were chosen on simulated handwriting, so a teacher should try them with real pupils. They're lenient about a stroke's middle: 竖 and 竖撇 can pass for each other, 竖钩 for 弯钩, and a zigzag of 6% either way for a long 横. Tighter ones would fail more unsteady hands.

## Rules that must always hold
1. A good stroke made out of turn is reported as an order mistake.
2. Any order that the teacher lists passes, and no other does.
3. Each mistake raises the help by exactly one level, up to a demonstration.
4. Each model stroke is credited only once in a round, and only when the child drew it well.
5. A child who gets a stroke right at the first try gets less help with it next time.
6. A child is never stuck on one stroke forever, and is never moved on without a demonstration.

## Other rules
- The order in which the teacher supplies the strokes is always acceptable. The child has to follow one order throughout, and can't mix two.
- The prompt follows the first listed order that fits what's written. If the child draws another acceptable stroke backwards or badly, the help switches to that one, unless a demonstration is already showing.
- A drawing is matched to the nearest model that it has the shape of, in either direction, or else to the nearest that it's close to. Whose turn it is plays no part.
- Position counts. A good stroke is on average within 13% of the cell (about an eighth) of its model, and nearer to it than to any other of the same shape. One that's over 22% from every model is unrecognized. No allowance is made for a whole character that's written off center or small.
- A hook can't be added, left off or turned the wrong way. A flick of under about 3% of the cell isn't a hook, and nor is a turn of under 60 degrees. A blunt hook has to be longer: 4% at a right angle, and 5% at 70 degrees. A hook that ends within 1% of its stem, in the model or in the drawing, counts as being on either side.
- A flick in the teacher's model counts as part of it, and leaves less room for the child's. If both have one, 2% each is forgiven.
- A movement of under 1.5% of the cell is trembling. The application should smooth a pen that jitters more than that. A stroke that doubles back twice within a few percent of the cell can be misjudged, even if it's traced exactly.
- Drawing a stroke again once it's written is an order mistake. A backwards or misshapen stroke is reported as that, even if it's also out of turn.
- A tap or a stray mark is a mistake, so the application should filter out accidental touches. A child's stroke may leave the cell.
- A mistake counts against the acceptable stroke that the child drew backwards or badly, or else against the one that was asked for. It raises that stroke's own help by a level until it's written, even if the child writes another one first.
- After mistakes, a stroke next begins one level below where they raised it, but no lower than it began this time. One that was filled in next begins with a demonstration.
- Starting again forgets the mistakes on strokes that aren't written yet.
- Help levels belong to one character. The application chooses the level that a new character begins with.
- A model stroke is refused if it leaves the cell, is shorter than 2% of it, or lies within 1% of an earlier stroke in either direction.
