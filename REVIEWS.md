# Reviews

## 2027-01-08, at 56021f7

### What I tried
- I played 603 evenings through the built program against a model of my own, written from the table
  of details: causes, scores, what-ifs of up to six details, testimony, and `leads` with and without
  the clock. All agreed.
- 200,000 random lines, a line of 20 MB, lists of 100,000 names, 2,000 huge evening numbers, CRLF, bad
  arguments, a closed input and the game piped into itself gave no panic and no long wait.
- I typed the game's own sentences back to it, and about 130 wordings of my own. All five bugs are in
  how a line is read.

### Bugs
Each input starts a new game without the clock, unless it says otherwise.

1. **A detail that I ask to stay "as it was" is changed.** Evening 11:
   `what if measure and the splash as it was`.
   - Right: a question back or a refusal. Only "but not" keeps a detail, but rule 1 in NOTES.md says
     that a detail changes only in the way that I asked. With [splash] kept, the banquet is dry.
   - Got: at once, a story in which Marta adds the splash, and `=> Changing [measure] and [splash]:
     still soaked.` [measure] is a real cause, and this is the question that should show it.

2. **A name in brackets is dropped without a word.** Evening 11:
   `what if [wine] with [measure] but not [splash]`, or the same with just two spaces between the first
   two names.
   - Right: `=> Changing [wine] and [measure] but not [splash]: dry.`, as with one space, or a question
     back. NOTES.md says "Names in brackets are always separate."
   - Got: `=> Changing [wine] but not [splash]: still soaked.` A tab or " - " drops a name too.
   - So does `blame`. In evening 0, after `what if band and amplifier`, `blame [band] with [amplifier]`
     reports only [amplifier], as it does with two spaces. Both are real causes.

3. **A what-if runs at once the wrong way, or on a detail that I never mentioned.** These are all in
   evening 7. Each uses only a detail's own words, as README.md asks.
   - Right: what was asked, "In fact, …" if it was already so, or a question back. Rule 1 requires it,
     and README.md says that the game "never runs a what-if on a guess".
   - Got, the wrong way: `what if Benno had kept the jug by the lamp` tells the story in which he
     "kept the dessert's jug away from the lamp", and ends dry. After `ask Marta`, it does so against
     the clock too, for 10 minutes. `what if the palm had been dragged from the fire panel` drags it
     "in front of the fire panel". `what if the waiter hadn't hung the garlands` has Felix hang them
     from a chair.
   - Got, the wrong detail: `what if Marta had been fired` has her stack the crates "against the fire
     panel". `what if the lobby had been empty` has Ravi leave "the empty crates lying about the lobby".

4. **The introduction's own words for the dessert can't be asked about.** Any evening, as the first
   line: `ask Ravi about the flaming dessert`, with or without ` [dessert]` after it.
   - Right: Ravi's answer about [dessert]. NOTES.md says that `ask` "prefers a detail in my notes to an
     unheard one that fits as well", with or without the clock.
   - Got: `Do you mean [dessert] or [flame]? Ask again with the word in brackets.`, though [flame] is
     unheard, and even when the word in brackets is there. Against the clock: `Do you mean [dessert]? …`

5. **An act that I describe as not done is blamed.** Evening 7, after `what if lamp`:
   `blame Benno stood the jug away from the lamp`.
   - Right: a question back, as NOTES.md says, and as `blame Benno kept the jug away from the lamp` gets.
   - Got: the report blames "Benno stood the dessert's jug under the heat lamp". So too, after
     `what if bass`, for `blame Felix parked the bass under the stage`.

### For the owner to decide
The game does these as README.md or NOTES.md says, but they could hurt a player.
- **`leads` takes 10 minutes against the clock,** even if it's a repeat or lists nothing, though its
  ticket says that it only looks. This is the open question in NOTES.md.
- **"No" can give me the thing.** In evening 2, `what if no extractor` tells the story with the
  extractor running, and `what if no brandy` with plenty of brandy. In evening 7, `what if no buzzer`
  makes it heard, and ends dry. README.md warns only of [brandy].
- **A name alone in a sentence stands for the mistake.** In evening 2, `what if he had measured it`
  has Odile pour a triple measure, with no read-back.
- **`ask` may answer about something else, and not say what.** In evening 7 against the clock, after
  `ask Marta`, `ask Odile about the fire` takes 5 minutes and is taken to be about [napkin]. Her reply
  names no detail, and sends me to Ines "about it".
