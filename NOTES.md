# Notes

## Open questions
- **What is a real cause?** SPEC.md doesn't say. Here it's an act, or a pair of acts, whose undoing
  keeps the banquet dry while all that didn't happen still doesn't. So a mistake counts even if
  someone else would have stepped in and made another, and whatever only helped that stand-in
  doesn't count.

## Rules that must always hold
1. A what-if changes only the details that I named, and what depends on them.
2. Nothing that I ask or type alters the real evening.
3. Staff may leave things out, but all that they tell me really happened.
4. Nobody is found responsible for an act that had no path to the soaking.
5. My report is weighed against all of the real causes, including pairs where either mistake would
   have been enough.
6. Every evening can be solved by asking questions.

## Other rules
- An evening has three to six causes, of which at least one is a pair. No act is in two causes, no
  cause has three acts, and at least five acts are innocent.
- Only an act of the staff can be a cause. Weather, breakages and lighting the dessert are nobody's
  fault. An act counts even if an earlier mistake provoked it, and so does that mistake.
- Luck is settled with the evening, so a what-if always ends the same way. Someone who was never
  inclined to an act doesn't do it when provoked.
- A what-if may name any detail, even one that the player hasn't heard of. If it didn't happen, the
  question has to give just its name or plainly describe it happening, or the player is told the
  truth instead.
- Words that fit a detail only loosely, or fit several, get a question back and change nothing.
- Staff never bring up their own acts, though they fidget, and they own up when the act is named.
  Someone else always saw it.
- Questions and hints are unlimited and cost no points.
- Only an act that's in the notebook and really happened can be blamed. Blaming it again replaces
  its earlier finding, along with its partner in a pair.
- An empty report can't be submitted. `give up` weighs the report as it stands.
- `quit`, or the end of input, ends the game without giving away the answer. Nothing is saved.
