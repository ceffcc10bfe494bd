import ./testimony

// The details whose description, one way or the other, is in the speech.
fn described(speech: Str, happened: Bool) -> List<Detail> {
  Detail.all.filter(detail => {
    speech.contains(if happened { detail.entry.yes } else { detail.entry.no })
  })
}

fn expect_true_to(evening: Evening, speaker: Person, speech: Str, told: [Detail]) {
  expect Set.of(described(speech, true)) == Set.of(told)
  expect described(speech, false) == []
  for detail in told {
    if evening.doer(detail) is some(doer) {
      expect speech.contains("{if doer == speaker { "I" } else { doer.title }} {detail.entry.yes}")
    }
  }

  for dated in speech.split_text("At ").list()[1..] {
    expect described(dated, true) is [detail] and dated.starts_with("{detail.entry.time}, ")
  }
}

test "the words give the testimony's facts and no others" {
  evening = Evening(u64(each(0..5)))
  for person in Person.all {
    account = testimony.account(evening, person)
    speech = speak_account(evening, person, account)
    expect_true_to(evening, person, speech, account.told + [account.accusation])
    expect evening.doer(account.accusation) is some(accused)
      and speech.contains("{voice(person).accuses} {accused.title}.")

    for subject in Detail.all {
      answer = testimony.answer(evening, person, subject)
      told = if answer.confirms { answer.told + [subject] } else { answer.told }
      expect_true_to(evening, person, speak_answer(evening, person, subject, answer, none), told)
    }
  }
}

test "someone who's hiding an act shows it" {
  answer = Answer { confirms: false, told: [], is_holding_back: true }
  expect speak_answer(Evening(1), :felix, :aisle, answer, :ines)
    == "Felix: \"Um. Sorry. Is this a test? You might ask Ines about it.\" His ears have gone pink."
}
