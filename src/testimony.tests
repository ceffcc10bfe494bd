import ./helpers { all_acts, real_acts }

test "everyone blames someone else, keeps quiet about themselves and sticks to it" (number: u64) {
  evening = Evening(number)
  for person in Person.all {
    said = account(evening, person)
    expect said == account(evening, person)
    expect evening.doer(said.accusation) is some(accused) and accused != person
    expect said.told.all(detail => evening.doer(detail) != person)
  }
}

test "a doer leaves an act out, but owns up when it's named" {
  evening = Evening(u64(each(0..10)))
  for act in all_acts() {
    doer = evening.doer(act) else panic("an act has a doer")
    expect answer(evening, doer, act).confirms == evening.happened(act)
    for subject in Detail.all {
      said = answer(evening, doer, subject)
      expect not said.told.has(act)
      if evening.happened(act) and subject.ingredients().has(act) { expect said.is_holding_back }
    }
  }
}

test "somebody besides its doer confirms each act that happened" (number: u64) {
  evening = Evening(number)
  for act in real_acts(evening) {
    expect Person.all.any(
      person => evening.doer(act) != person and answer(evening, person, act).confirms
    )
  }
}

test "working back from the soaking uncovers all that happened" (number: u64) {
  evening = Evening(number)
  var known = Set.of([Detail.soaking])
  for subject in Detail.all.reversed() {
    while known.has(subject) and best_to_ask(evening, subject, known) is some(person) {
      known.extend(answer(evening, person, subject).told)
    }
  }

  expect known == Set.of(Detail.all.filter(detail => evening.happened(detail)))
}
