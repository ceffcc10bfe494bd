# Notes

## Rules that must always hold
1. I only hear a story that I asked for by a list of names, or said yes to. It changes and keeps just
   those details, and changes nothing else but what depends on them.
2. Nothing that I ask or type alters the real evening.
3. Staff may leave things out, but all that they tell me really happened.
4. Nobody is found responsible for an act that had no path to the soaking.
5. My report is weighed against all of the real causes, including pairs where either mistake would
   have been enough.
6. Every evening can be solved by asking questions. Against the clock, a careful player who only
   reads the screen can do it by 6:00 am.
7. A line that's refused, or answered with a question, changes neither my notes nor my report.
8. Against the clock, until the game ends, no free reply tells me anything about the evening that I
   haven't already been told: not what happened, nor who did or would do it.
9. The clock never runs backward or past 6:00 am, and moves only by the price of an answer that I'm
   given.
10. `leads` changes neither my notes nor my report, and names no detail that isn't in my notes.
11. No name that I put in brackets is silently left out of a story, a read-back or a change to my
    report.
12. Whether I call someone by name, by job or by both makes no difference.

## Other rules

### The evening
- An act counts even if an earlier mistake provoked it, and so does that mistake.
- Luck is settled with the evening, so a what-if always ends the same way. Someone who was never
  inclined to an act doesn't do it when provoked.

### Words in any line
- "&" and "+" are read as "and", "/" as "or", and ";" as a comma. Any run of spaces or tabs is one space.
- `whatif`, `notebook`, `accuse`, `submit report` and `exit` stand for `what if`, `notes`, `blame`,
  `submit` and `quit`.
- A job stands for its person's name anywhere in a line, as in `ask Marta about the bartender` and
  `blame the pastry chef's lamp`. "Chef" or "waiter" alone is nobody.
- Words that fit a detail only loosely, or fit several, get a question back.
- Names with nothing between them describe one detail, and a name that's only a word of another's
  description doesn't name its own. So `what if kirsch splash` is read back with only [splash]. Against
  the clock, `what if heat lamp` needs only [lamp] in my notes, and `ask Marta about heat and lamp`
  needs both.
- A name between brackets has to count whatever its ending, and on its own side of "but not". So
  `what if [heat lamp]` is refused.

### Asking
- A question goes to the first person that it mentions, and needs no `ask` if it begins with them.
  Its subject is the best keyword match in the words after them. If other words come before the person,
  as in `talk to Marta`, and there's an "about", only the words after that count.
- In a tie, a detail in my notes beats an unheard one, unless my words have the unheard one's name,
  with any ending. So `ask Marta about the dessert's jug` asks about [dessert] until I've heard more,
  but "the flaming dessert" gets a question back.
- Until any "about", a person's own name and the words of their job are no subject. After it they get
  the best match like any other words, so `ask Ines about the waiter` asks about [flame] once that's in
  my notes. "Again" is no subject on either side if it has only small words beside it.
- Staff own up to an act of their own when it's named.

### What-ifs
- Without the clock, a what-if may name any detail, even one that I haven't heard of.
- A list of names may follow `suppose`, `if` or `what would have happened if`, and end with any marks,
  such as "?". It's read back if a name has another ending, if any other mark comes before a name, or
  if "and" or "or" joins nothing.
- Between "what" and "if", anything more than "would have happened" or the like leaves a question
  unsettled, and even a list of names is then read back.
- A what-if with several faults gets one reply, for the first of these: a detail that's unheard against
  the clock, a "but" with no "not", a second "but not", words with no best guess, a name in brackets
  that wouldn't count, a detail that's both changed and kept, and "In fact, …".
- "You've heard nothing about …" gives the earliest unheard detail that's named or that a phrase
  describes best. "In fact, …" gives the earliest that was already so.
- A line of only punctuation isn't blank, so it drops a read-back. So does a `yes` that there isn't
  time for.
- A story tells me how its details really went, since it says of each whether it changed. So against
  the clock too, `notes` gives them as they really were, for free.
- A summary that ends soaked names the story's understudies, even one who made no difference.

### What words settle
- Words settle a detail if they're just its name, or if no other detail has them all. Without its
  name, that takes two words besides other details' names and "on", "off", "up" or "down". A doer's
  name counts as one, so in evening 7 `what if Marta had tidied the crates` settles [stack]. Against
  the clock, it only counts for an act that's in my notes.
- They settle the way if those that tell its descriptions apart all agree, with one denial at most.
  A word that could go either way, such as "left", doesn't count. An "instead" with no "of" leaves the
  way unsettled, and so does a denial that another verb follows, as in `the window that wasn't open
  had been open`.
- A question about cancelling the alarm is unsettled, since [alarm] is only whether it trips.
- `what if no lamp` asks for the detail not to happen, whichever it is. In a sentence, the name alone
  stands for its happening, unless it's named for what went missing, as [brandy] is.
- Bare names may come before described details, and go the other way. A phrase that might share
  another's verb or denial is unsettled, as in `no lamp or window` and `lamp, not cloche`. Beside a
  denied verb, such as "hadn't been", a phrase needs its own "had" or "was", or its own denial. A bare
  name there is settled only if it asks for its detail not to happen.
- A `blame` or `withdraw` gets a question back if it gives an act the wrong doer, or if its words
  settle that the act wasn't done. Words that settle the act, but not which way, count as naming it.

### The report and the end
- Blaming an act again replaces its earlier finding.
- Questions, hints and `leads` cost no points, and without the clock they're unlimited.
- The end of input is the same as `quit`. Neither gives the time, and nothing is saved.
