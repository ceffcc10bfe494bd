#!/bin/sh
# Runs the built program, $PROGRAM, on ordinary, huge and damaged input.
set -eu

expect_text() {
  grep -qF -- "$1" out || { echo "expected '$1', but got: $(tail -n 20 out)"; exit 1; }
}

"$PROGRAM" 7 > out <<'END'
ask Marta
What if the jug hadn't been under the lamp?
yes
what if bass
what if bass and table
what if cards
what if wine
blame cards, wine, lamp and cloche
blame bass or table
submit
END
expect_text '=> Changing [lamp]: dry.'
expect_text '=> Changing [bass]: still soaked.'
expect_text '=> Changing [bass] and [table]: dry.'
expect_text 'You score 10 out of 10.'

awk 'BEGIN { printf "what if"; for (i = 0; i < 100000; i++) printf " lamp and"; print " cloche" }' > long
"$PROGRAM" 7 < long > out
expect_text '=> Changing [lamp] and [cloche]: dry.'

awk 'BEGIN { printf "what if"; for (i = 0; i < 20000; i++) printf " the door had been shut, no lamp and"
  print " the wine had been watered\nyes" }' > wordy
"$PROGRAM" 7 < wordy > out
expect_text '=> Changing [door] and [wine] and [lamp]: dry.'

awk 'BEGIN { printf "ask"; for (i = 0; i < 50000; i++) printf " Ravi the bartender"; print " [soaking]"
  printf "what if"; for (i = 0; i < 50000; i++) printf " [bass]\t[table]"; print ""
  printf "blame"; for (i = 0; i < 50000; i++) printf " [bass]  [table]"; print "" }' > marked
"$PROGRAM" 7 < marked > out
expect_text 'Ravi: "Yes, the sprinklers opened'
expect_text '=> Changing [bass] and [table]: dry.'
expect_text 'Your report so far'

awk 'BEGIN { for (i = 0; i < 10000; i++) print "what if lamp\nask ravi about alarm\nhint\nleads" }' > many
"$PROGRAM" 7 < many > out
expect_text 'Worth asking:'
expect_text 'for another day'

{ echo 'ask Marta'; cat long wordy; } | "$PROGRAM" --clock 7 > out
expect_text 'Time: 10:15 pm (465 minutes left).'
expect_text "You've heard nothing about [door] yet."

{ echo 'ask Marta'; cat many; echo 'give up'; } | "$PROGRAM" --clock 7 > out
expect_text "There isn't time for that."
expect_text 'Finished at 6:00 am.'

"$PROGRAM" 18446744073709551615 < /dev/null > out
expect_text 'evening 18446744073709551615'

printf '\377\376\000\033[2J\nask marta\n' | "$PROGRAM" 7 > out
expect_text 'Marta leans on her mop.'

"$PROGRAM" --help > out
expect_text usage
