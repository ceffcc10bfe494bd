import ./helpers { alone, either, real_acts, report_of }

test "reports on evening 7" {
  evening = Evening(7)
  singles = [alone(:cards), alone(:wine), alone(:lamp), alone(:cloche)]
  expect weigh(evening, report_of(singles + [either(:bass, :table)])).score() == 10
  expect weigh(evening, report_of([])).score() == 0
  expect weigh(evening, report_of([])).best_score() == 10

  // A pair earns one point, however many of its acts are blamed alone.
  expect weigh(evening, report_of(singles + [alone(:bass)])).score() == 9
  expect weigh(evening, report_of(singles + [alone(:bass), alone(:table)])).score() == 9
  expect weigh(evening, report_of([either(:cards, :wine)])).score() == 2

  // The napkin was really stuffed in, but the curtain was open, so the buzzer could be heard.
  mixed = weigh(evening, report_of([either(:napkin, :cards)]))
  expect mixed.cleared == [Detail.napkin.fact()] and mixed.score() == -1
}

test "blaming everyone earns a point at most" (number: u64) {
  evening = Evening(number)
  expect weigh(evening, report_of(real_acts(evening).map(alone))).score() <= 1
}
