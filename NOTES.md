# Notes

## Open questions
- **What is a real cause?** SPEC.md doesn't say. Here it's an act, or a pair of acts, whose undoing
  keeps the banquet dry while all that didn't happen still doesn't. So a mistake counts even if
  someone else would have stepped in and made another, and whatever only helped that stand-in
  doesn't count.

## Rules that must always hold
1. A what-if changes only the details that I named, and what depends on them.
2. Nothing that I ask or type alters the real evening.
3. Staff may leave things out, but all that they tell me really happened.
4. Nobody is found responsible for an act that had no path to the soaking.
5. My report is weighed against all of the real causes, including pairs where either mistake would
   have been enough.
6. Every evening can be solved by asking questions.
