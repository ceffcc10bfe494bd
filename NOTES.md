# Notes

## Open questions
- **Is a person's own job a subject after "about"?** I took the job words that "follow their name" to
  end at "about". So `ask Ines about the waiter` still gets the best match, which can be [flame]. It
  could instead get "Which detail?".

## Rules that must always hold
1. I only hear a story that I asked for by a list of names, or said yes to. It changes and keeps just
   those details, and changes nothing else but what depends on them.
2. Nothing that I ask or type alters the real evening.
3. Staff may leave things out, but all that they tell me really happened.
4. Nobody is found responsible for an act that had no path to the soaking.
5. My report is weighed against all of the real causes, including pairs where either mistake would
   have been enough.
6. Every evening can be solved by asking questions. Against the clock, a careful player who only
   reads the screen can do it by 6:00 am.
7. A line that's refused, or answered with a question, changes neither my notes nor my report.
8. Against the clock, until the game ends, no free reply tells me anything about the evening that I
   haven't already been told: not what happened, nor who did or would do it.
9. The clock never runs backward or past 6:00 am, and moves only by the price of an answer that I'm
   given.
10. `leads` changes neither my notes nor my report, and names no detail that isn't in my notes.
11. No name that I put in brackets is silently left out of a story, a read-back or a change to my
    report.
12. Whether I call someone by name, by job or by both makes no difference.

## Other rules
- A real cause is an act, or a pair of acts, whose undoing keeps the banquet dry while all that
  didn't happen still doesn't. So a mistake counts even if someone else would have stepped in and
  made another, and whatever only helped that stand-in doesn't count.
- An evening has three to six causes, of which at least one is a pair. No act is in two causes, no
  cause has three acts, and at least five acts are innocent.
- Only an act of the staff can be a cause. Weather, breakages and lighting the dessert are nobody's
  fault. An act counts even if an earlier mistake provoked it, and so does that mistake.
- Luck is settled with the evening, so a what-if always ends the same way. Someone who was never
  inclined to an act doesn't do it when provoked.
- Without the clock, a what-if may name any detail, even one that the player hasn't heard of.
- A story tells me how its details really went, since it says of each whether it changed. So against
  the clock too, `notes` gives them as they really were, for free.
- Against the clock, a detail's name doesn't name it where it's only a word of another's description.
  So `what if heat lamp` needs only [lamp] in the notes, and `ask Marta about heat and lamp` needs both.
- "You've heard nothing about …" comes before any other fault in a what-if, and gives the earliest
  unheard detail that's named or that a phrase describes best.
- Against the clock, a doer's name only helps to settle an act that's in the notes, in any command.
- A list of names may follow `suppose`, `if` or `what would have happened if`, and end with any marks,
  such as "?". It's read back if a name has another ending, if any other mark comes before a name, or
  if "and" or "or" joins nothing.
- Words settle a detail if they're just its name, or if no other detail has them all. Without its
  name, that takes two words besides other details' names and "on", "off", "up" or "down". A doer's
  name counts as one, so in evening 7 `what if Marta had tidied the crates` settles [stack].
- They settle the way if those that tell its descriptions apart all agree, with one denial at most.
  A word that could go either way, such as "left", doesn't count. An "instead" with no "of" leaves the
  way unsettled, and so does a denial that another verb follows, as in `the window that wasn't open
  had been open`.
- A question about cancelling the alarm is unsettled, since [alarm] is only whether it trips.
- `what if no lamp` asks for the detail not to happen, whichever it is. In a sentence, the name alone
  stands for its happening, unless it's named for what went missing, as [brandy] is.
- Names with nothing between them, as in `what if heat lamp`, describe one detail. So
  `what if kirsch splash` is read back with only [splash].
- "&" and "+" are read as "and", "/" as "or", and ";" as a comma. Any run of spaces or tabs is one space.
- Every name between brackets has to count, with any ending, and on its own side of "but not". So
  `what if [heat lamp]` is refused. That refusal comes before "In fact, …".
- Between "what" and "if", anything more than "would have happened" or the like leaves a question
  unsettled, and even a list of names is then read back.
- Bare names may come before described details, and go the other way. A phrase that might share
  another's verb or denial is unsettled, as in `no lamp or window` and `lamp, not cloche`. Beside a
  denied verb, such as "hadn't been", a phrase needs its own "had" or "was", or its own denial. A bare
  name there is settled only if it asks for its detail not to happen.
- If any detail of a settled question was already so, the reply gives the earliest, and no
  read-back.
- A `blame` or `withdraw` that describes an act as not done, or gives it the wrong doer, gets a
  question back.
- A line of only punctuation isn't blank, so it drops a read-back. So do `time`, `leads`, and a
  `yes` that there isn't time for.
- Words that fit a detail only loosely, or fit several, get a question back and change nothing.
- A job stands for its person's name anywhere in a line, as in `ask Marta about the bartender` and
  `blame the pastry chef's lamp`. A line may begin with either, with no `ask`. "Chef" or "waiter" alone
  is nobody.
- `ask` goes to the first person that it mentions. It takes the best keyword match in the words after
  them for its subject. If other words come before the person, as in `talk to Marta`, and there's an
  "about", only the words after that count. With or without the clock, it prefers a detail in my notes
  to an unheard one that fits as well, so `ask Marta about the dessert's jug` asks about [dessert]
  until I've heard more.
- Until any "about", a person's own name and the words of their job are no subject. "Again" is no
  subject on either side of "about" if it has only small words beside it.
- Staff never bring up their own acts, though they fidget, and they own up when the act is named.
  Someone else always saw it.
- Questions, hints and `leads` cost no points, and without the clock they're unlimited.
- A summary that ends soaked names the story's understudies, even one who made no difference.
- Only an act that's in the notebook and really happened can be blamed. Blaming it again replaces
  its earlier finding, along with its partner in a pair.
- An empty report can't be submitted. `give up` weighs the report as it stands. Against the
  clock, it too ends with "Finished at …", and `quit` doesn't.
- `quit`, or the end of input, ends the game without giving away the answer. Nothing is saved.
