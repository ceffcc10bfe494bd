// What the game says of itself: the introduction, the help and the list of staff.
import ./prose { paragraph, sections }
import ./staff { Person }

pub fn introduction(evening_number: u64, is_timed: Bool) -> List<Text> {
  opening = """
    You manage the Golden Quince. At half past nine the flaming dessert [dessert] came in, and two
    minutes later the sprinklers opened over eighty guests [soaking]. Everyone blames someone else.
    The owner wants a report by morning. Luckily, you have read a great many detective novels.
    """

  sections([
    ["WHO SOAKED THE BANQUET - evening {evening_number}"],
    paragraph(opening),
    staff_list(),
    how_to_play(is_timed),
  ])
}

pub fn staff_list() -> List<Text> {
  paragraph("On duty: {Person.all.map(person => "{person.title} the {person.job}").join(", ")}.")
}

pub fn how_to_play(is_timed: Bool) -> List<Text> {
  about_the_clock = if is_timed { clock_rules } else { clock_offer }
  sections([help_text.lines().map(line => "{line}"), paragraph(about_the_clock)])
}

const help_text = """
  ask Marta                   hear what Marta has to say
  ask Marta about soaking     ask what lay behind a detail
  what if rum                 rerun the evening with that detail the other way
  what if door and fan        change two details, or more
  what if rum but not splash  change one, and keep another as it really was
  yes, no                     hear a what-if that was read back, or drop it
  blame rum                   report an act that the soaking needed
  blame door or fan           report a pair where either would have been enough
  withdraw rum                take an act out of your report
  report, submit              read your report, or hand it in and end the game
  leads                       list the questions that are still worth asking
  notes, hint, staff, help, give up, quit

  Name a detail by its word in [brackets], or describe it. A what-if runs at
  once only if it's a list of names, joined by "and", "or" or commas, with one
  "but not" before any that you keep. One in other words is read back first, and
  "yes" tells its story. Every name in brackets has to count. A blame or a
  withdraw has to settle each act, and can't deny or except one.

  Staff never lie, but they leave things out, and not all that they saw
  mattered. There are several causes, and at least one is a pair. Judge what
  happened: an act still counts if somebody else would have stepped in and done
  the same harm.
  """

const clock_offer = "For a game in which each question takes time, start it with --clock."

const clock_rules = """
  You're against the clock, from 10:00 pm until 6:00 am, and "time" shows what's left. An ask takes 5
  minutes, even if it's a repeat or they know nothing. A hint or "leads" takes 10. So does a what-if
  story, however many details it names, but one that's already in your notes is retold free. All else
  is free, and still works once time has run out. An ask or a what-if, with its "but not", may name
  only details that are in your notes.
  """
