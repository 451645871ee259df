# Notes

## Open questions
- **Does the first mistake raise the help, or only the ones after it?** The spec says "per repeated mistake". Here every mistake in a turn raises it by one level, including the first, and whether or not it's of the same kind as the last.
- **What does "move on" mean?** Here it's what the coach does when a child is stuck. After three failed tries with a demonstration, the application fills the stroke in, it earns no credit, and the next stroke is prompted. The end of a character is reported separately, as there being no next prompt.
- **How good is a good stroke?** The spec gives no tolerances and no samples. The ones here were chosen on simulated handwriting, so a teacher should try them with real pupils.

## Rules that must always hold
1. A good stroke made out of turn is reported as an order mistake.
2. Any order that the teacher lists passes, and no other does.
3. Each mistake raises the help by exactly one level, up to a demonstration.
4. Each model stroke is credited only once in a round, and only when the child drew it well.
5. A child who gets a stroke right at the first try gets less help with it next time.
6. A child is never stuck on one stroke forever, and is never moved on without a demonstration.
