# Reviews

## 2027-01-08, at 56021f7

### What I tried
- I played 603 evenings through the built program against a model of my own, written from the table
  of details: causes, scores, what-ifs of up to six details, testimony, and `leads` with and without
  the clock. All agreed.
- 200,000 random lines, a line of 20 MB, lists of 100,000 names, 2,000 huge evening numbers, CRLF, bad
  arguments, a closed input and the game piped into itself gave no panic and no long wait.
- I typed the game's own sentences back to it, and about 130 wordings of my own. All five bugs are in
  how a line is read.

### Bugs
Each input starts a new game without the clock, unless it says otherwise.

1. **A detail that I ask to stay "as it was" is changed.** Evening 11:
   `what if measure and the splash as it was`.
   - Right: a question back or a refusal. Only "but not" keeps a detail, but rule 1 in NOTES.md says
     that a detail changes only in the way that I asked. With [splash] kept, the banquet is dry.
   - Got: at once, a story in which Marta adds the splash, and `=> Changing [measure] and [splash]:
     still soaked.` [measure] is a real cause, and this is the question that should show it.

2. **A name in brackets is dropped without a word.** Evening 11:
   `what if [wine] with [measure] but not [splash]`, or the same with just two spaces between the first
   two names.
   - Right: `=> Changing [wine] and [measure] but not [splash]: dry.`, as with one space, or a question
     back. NOTES.md says "Names in brackets are always separate."
   - Got: `=> Changing [wine] but not [splash]: still soaked.` A tab or " - " drops a name too.
   - So does `blame`. In evening 0, after `what if band and amplifier`, `blame [band] with [amplifier]`
     reports only [amplifier], as it does with two spaces. Both are real causes.

3. **A what-if runs at once the wrong way, or on a detail that I never mentioned.** These are all in
   evening 7. Each uses only a detail's own words, as README.md asks.
   - Right: what was asked, "In fact, …" if it was already so, or a question back. Rule 1 requires it,
     and README.md says that the game "never runs a what-if on a guess".
   - Got, the wrong way: `what if Benno had kept the jug by the lamp` tells the story in which he
     "kept the dessert's jug away from the lamp", and ends dry. After `ask Marta`, it does so against
     the clock too, for 10 minutes. `what if the palm had been dragged from the fire panel` drags it
     "in front of the fire panel". `what if the waiter hadn't hung the garlands` has Felix hang them
     from a chair.
   - Got, the wrong detail: `what if Marta had been fired` has her stack the crates "against the fire
     panel". `what if the lobby had been empty` has Ravi leave "the empty crates lying about the lobby".

4. **The introduction's own words for the dessert can't be asked about.** Any evening, as the first
   line: `ask Ravi about the flaming dessert`, with or without ` [dessert]` after it.
   - Right: Ravi's answer about [dessert]. NOTES.md says that `ask` "prefers a detail in my notes to an
     unheard one that fits as well", with or without the clock.
   - Got: `Do you mean [dessert] or [flame]? Ask again with the word in brackets.`, though [flame] is
     unheard, and even when the word in brackets is there. Against the clock: `Do you mean [dessert]? …`

5. **An act that I describe as not done is blamed.** Evening 7, after `what if lamp`:
   `blame Benno stood the jug away from the lamp`.
   - Right: a question back, as NOTES.md says, and as `blame Benno kept the jug away from the lamp` gets.
   - Got: the report blames "Benno stood the dessert's jug under the heat lamp". So too, after
     `what if bass`, for `blame Felix parked the bass under the stage`.

### For the owner to decide
The game does these as README.md or NOTES.md says, but they could hurt a player.
- **`leads` takes 10 minutes against the clock,** even if it's a repeat or lists nothing, though its
  ticket says that it only looks. This is the open question in NOTES.md.
- **"No" can give me the thing.** In evening 2, `what if no extractor` tells the story with the
  extractor running, and `what if no brandy` with plenty of brandy. In evening 7, `what if no buzzer`
  makes it heard, and ends dry. README.md warns only of [brandy].
- **A name alone in a sentence stands for the mistake.** In evening 2, `what if he had measured it`
  has Odile pour a triple measure, with no read-back.
- **`ask` may answer about something else, and not say what.** In evening 7 against the clock, after
  `ask Marta`, `ask Odile about the fire` takes 5 minutes and is taken to be about [napkin]. Her reply
  names no detail, and sends me to Ines "about it".

## 2027-01-08, a second review, at 7d1aaff

The code is as it was for the review above, so its five bugs stand, and aren't repeated here.

### What I tried
- In 300 evenings I followed `hint` to its end, and checked the printed testimony, chains, names of
  those responsible and reasons under "Wrongly blamed" against the table of details. I ran the clock
  down in each, checking every price, free retelling, refusal and printed time. All agreed.
- I typed 60,000 what-ifs made of up to three of the game's sentences, with and without their names in
  brackets. None ran wrongly. Against the clock, no sentence from my notes was refused as unheard.
- I played on a terminal, with Ctrl-D, a stop and a resume, and bytes that aren't UTF-8, and gave it an
  input that doesn't block and lines of 20,000 clauses. I changed and withdrew earlier findings.
- I tried questions with several "but not"s, and ways of saying whom to ask. All three bugs are in those.

### Bugs
Each input starts a new game without the clock.

6. **A detail that I ask to change is kept, if it comes between two "but not"s.** In evening 46,
   `what if measure` names the understudy [splash], and `what if coats` names [stack]. Put the two
   follow-ups together: `what if measure but not splash and coats but not stack`.
   - Right: `=> Changing [coats] and [measure] but not [splash] or [stack]: dry.`, or a question back.
     The second "but not" sets [stack] against [coats]. NOTES.md says that a phrase that might share
     another's denial is unsettled, and README.md that the game "never runs a what-if on a guess".
   - Got: at once, `=> Changing [measure] but not [coats] or [splash] or [stack]: still soaked.`
     [coats] is a real cause by itself, and this makes it look innocent unless I read the summary closely.
   - A comma doesn't help. In evening 7, `what if bass but not wave, and table but not wave` keeps
     [table] and ends soaked, though those two are the real pair. It happens against the clock too.

7. **A plain `ask` is taken to be about a detail that I never mentioned.** Evening 7, after `ask Ravi`:
   `ask Felix the junior waiter`, or `ask Ines the head waiter`, which is just how `staff` lists them.
   - Right: what they saw and whom they blame, as the first of those gets at the start of the game.
   - Got: `Do you mean [flame]? Ask again with the word in brackets.` And `ask Ines the waiter` gets,
     at once, her answer about [flame], for 5 minutes against the clock.
   - So too in evening 0, after `what if soup` and `ask Marta`: `ask Marta again` gets "Yes, Odile
     salted the soup twice, so it had to be made again [soup]."

8. **If I call someone by their job, my subject is dropped unless I say "about".** Evening 7:
   `ask the bartender why the sprinklers opened`, or `ask the bartender [soaking]`.
   - Right: Ravi's answer about [soaking], which tells me of [alarm], as both lines get with "Ravi".
     NOTES.md says that `ask` finds its person "by name or by job", and takes the best keyword match
     for its subject.
   - Got: his general account, as for a plain `ask Ravi`, with no sign that the subject was ignored.
     Against the clock it takes 5 minutes, and so does `ask the bartender [lamp]`, where
     `ask Ravi [lamp]` is refused for free.

### For the owner to decide
The game does these as README.md or NOTES.md says, but they could hurt a player.
- **An innocent act can pass the test for a pair.** In evening 11, `what if measure` and
  `what if kirsch` both end soaked, and `what if measure and kirsch` ends dry, just as a real pair does.
  But `blame measure or kirsch` scores -1, where `blame measure` scores 2. The dry story gives no
  warning, and only the earlier "Understudy: [splash]" is a clue. At least 135 of evenings 0 to 399
  have such an act.
- **Half of a pair takes its partner out of my report, and nothing says so.** In evening 7, after
  `what if bass and table` and `blame bass or table`, a later `blame bass` drops [table], and
  `withdraw bass` drops both. The report is printed, so I can see it, but `help` and README.md don't
  give the rule.
