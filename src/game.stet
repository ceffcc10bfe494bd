// The rules of one investigation: what each line that the player types changes, costs and is
// answered with. The words of those answers all come from other modules.
import ./causes { Cause }
import ./command { AlreadySo, Command, Confusion }
import ./countdown { Countdown, Minutes }
import ./denouement
import ./details { Detail }
import ./evening { Evening, is_real_act }
import ./guessing { Unclear }
import ./help
import ./interview
import ./notebook { Trial }
import ./prose { paragraph }
import ./replies
import ./report { Report }
import ./scope { Scope, Unheard }
import ./staff { Person }
import ./story { WhatIf }
import ./testimony
import ./verdict

pub type Game {
  pub readonly evening: Evening,
  pub readonly is_over: Bool = false,
  pub readonly known: Set<Detail>,  // The notebook, which looks up what happened in the evening.
  pub readonly trials: List<Trial> = [],
  pub readonly report: Report = Report(),
  pub readonly countdown: Countdown? = none,  // There's one in a game against the clock.
  offered: WhatIf? = none,  // A guess that was just read back, and is waiting for a "yes".
}
  // Only an act that's in the notebook and really happened is ever blamed.
  claim every act: Size {
    if @report.blames(act) { can_blame(@evening, @known, act) }
  }

  // The notes give the true ending of each what-if, and its story's understudies.
  claim every trial in @trials {
    if story.imagine(@evening, trial.question) returns tale {
      tale.is_soaked == trial.is_soaked and tale.understudies(@evening) == trial.understudies
    }
  }

  // The notes have every detail of a story that they list, so retelling it brings no new one.
  claim every trial in @trials {
    if story.imagine(@evening, trial.question) returns tale {
      tale.beats.all(beat => @known.has(beat.detail))
    }
  }

  claim if @countdown is not none and @offered is some(guess) { names_only(guess, @known) }

spec fn names_only(question: WhatIf, known: Set<Detail>) -> Bool {
  every detail: Detail {
    if question.names(detail) { known.has(detail) }
  }
}

spec fn can_blame(evening: Evening, known: Set<Detail>, act: Size) -> Bool {
  is_real_act(evening.world, act) and known.has(Detail.all[act])
}

pub fn Game.new(take evening: Evening) -> Game {
  Game { evening, known: Set.of(Detail.all.filter(detail => detail.is_public())) }
}

pub fn Game.against_the_clock(take evening: Evening) -> Game {
  claim result.countdown is some(countdown) and countdown.minutes_left == 480

  Game { ..Game(evening), countdown: Countdown() }
}

pub fn Game.introduction(self) -> List<Text> {
  help.introduction(@evening.number, is_timed: @countdown is not none)
}

pub fn Game.respond(edit self, line: Str) -> List<Text> {
  // Nothing that the player types alters the real evening.
  claim identical(@evening, old @evening)

  // A story is only told for a list of names, or for a yes to the guess that was waiting.
  claim before Game.what_if(_, asked) {
    any command.parse returned some(order) {
      order == :what_if(asked) or (order is :yes and old @offered == asked)
    }
  }

  // A guess waits through blank lines, and no others.
  claim if line.is_blank() { identical(self, old self) }
  claim if not line.is_blank() and @offered is some(guess) {
    any command.parse returned some(order) { order == :guess(guess) }
  }

  // A line that's refused, or answered with a question, changes neither the notes nor the report.
  claim if command.parse failed Confusion(_) or command.parse failed Unclear(_) {
    has_same_papers(self, old self)
  }

  claim if command.parse failed Unheard(_) { has_same_papers(self, old self) }
  claim if Game.objection_to_blaming returned some(_) { has_same_papers(self, old self) }
  claim every command.parse returned order {
    if order is some(:guess(_) | :no | :submit | :time | :leads)
        or (order is some(:yes) and old @offered is none) {
      has_same_papers(self, old self)
    }
  }

  // "In fact, …" adds its detail to the notes, and leaves the rest of them and the report alone.
  claim every command.parse failed failure {
    if failure is AlreadySo(already) {
      @report == old @report and @trials == old @trials and every detail: Detail {
        @known.has(detail) == (detail == already.detail or (old @known).has(detail))
      }
    }
  }

  // Leads are those of this evening and these very notes.
  claim before testimony.leads(searched, heard) {
    identical(searched, old @evening) and identical(heard, old @known)
  }

  // Only a blame or a withdraw changes the report.
  claim @report == old @report or command.parse returned some(:blame(_) | :withdraw(_))

  // The answer is only given for a report that's handed in, and it's that report that's weighed.
  claim before verdict.weigh(weighed_against, weighed) {
    identical(weighed_against, old @evening)
      and weighed == old @report
      and any command.parse returned some(order) {
        order is :give_up or (order is :submit and not weighed.findings.is_empty())
      }
  }

  // The clock moves by the price of the answer that's given, and by nothing else.
  claim (@countdown is none) == (old @countdown is none)
  claim if old @countdown is some(earlier) and @countdown is some(later) {
    earlier.minutes_left - later.minutes_left
      == if Game.interview called or Game.ask called {
        5
      } else if Game.hint called or Game.leads called or @trials.size > (old @trials).size {
        10
      } else {
        0
      }
  }

  // An answer is only refused if it would end after 6:00 am, and then nothing changes.
  claim every Countdown.spend(_, price) returned is_paid {
    old @countdown is some(earlier) and is_paid == (price <= earlier.minutes_left)
  }

  claim if Countdown.spend returned false { has_same_papers(self, old self) }

  // Against the clock, a line is read only by what's in the notes, and a free reply adds nothing.
  claim before command.parse(_, given) {
    identical(given, Scope(old @evening, old @known, is_limited: old @countdown is not none))
  }

  claim if @countdown is not none and @countdown == old @countdown {
    has_same_notes(self, old self)
  }

  // Nor does a free reply look at what the staff could tell.
  claim if @countdown is not none and @countdown == old @countdown { testimony.answer never called }

  // Nor is anything that isn't in the notes asked about, rerun, read back or offered.
  claim before Game.ask(_, _, subject) { old @countdown is none or (old @known).has(subject) }
  claim before Game.what_if(_, asked) { old @countdown is none or names_only(asked, old @known) }
  claim before Game.read_back(_, guess) { old @countdown is none or names_only(guess, old @known) }
  claim before replies.ask_which(choices) {
    old @countdown is none or choices.all(choice => (old @known).has(choice))
  }

  if line.is_blank() { return [] }

  offered = @offered.take()
  scope = Scope(@evening, @known, is_limited: @countdown is not none)
  parsed = command.parse(line, scope) catch e {
    return match e {
      Confusion(confusion) => paragraph(confusion.advice)
      AlreadySo(already) => @set_straight(already.detail)
      Unclear(unclear) => replies.ask_which(unclear.candidates.filter(detail => scope.has(detail)))
      Unheard(unheard) => paragraph(replies.heard_nothing(unheard.detail))
    }
  }

  if parsed is some(order) { @obey_in_time(order, offered) } else { [] }
}

spec fn has_same_papers(game: Game, before: Game) -> Bool {
  identical(game.known, before.known)
    and game.trials == before.trials
    and game.report == before.report
}

spec fn has_same_notes(game: Game, before: Game) -> Bool {
  game.trials == before.trials
    and every detail: Detail { game.known.has(detail) == before.known.has(detail) }
}

pub fn Game.farewell(self) -> List<Text> { replies.farewell(@evening.number) }

// Against the clock, an answer is paid for before it's given.
fn Game.obey_in_time(edit self, order: Command, offered: WhatIf?) -> List<Text> {
  proved require if order is :blame(findings) { findings.all(causes.is_in_order) }
  proved require if order is :guess(guess) { @countdown is none or names_only(guess, @known) }

  price = @price_of(order, offered)
  var closing = List<Text>()
  if price > 0 and edit @countdown is some(countdown) {
    if not countdown.spend(price) { return replies.no_time(countdown) }
    closing = replies.time_taken(countdown)
  }

  @obey(order, offered) + closing
}

fn Game.price_of(self, order: Command, offered: WhatIf?) -> Minutes {
  match order {
    :interview(_) | :ask(..) => 5
    :hint | :leads => 10  // Both give away who has more to tell, so neither can be free.
    :what_if(question) => @price_of_story(question)
    :yes => if offered is some(question) { @price_of_story(question) } else { 0 }
    :guess(_) | :no | :blame(_) | :withdraw(_) | :report | :submit | :give_up => 0
    :notes | :time | :staff | :help | :quit => 0
  }
}

fn Game.price_of_story(self, question: WhatIf) -> Minutes {
  if @trials.any(trial => trial.question == question) { 0 } else { 10 }
}

fn Game.obey(edit self, order: Command, offered: WhatIf?) -> List<Text> {
  proved require if order is :blame(findings) { findings.all(causes.is_in_order) }
  proved require if order is :guess(guess) { @countdown is none or names_only(guess, @known) }

  match order {
    :interview(person) => @interview(person)
    :ask(person, subject) => @ask(person, subject)
    :what_if(question) => @what_if(question)
    :guess(question) => @read_back(question)
    :yes => if offered is some(question) {
      @what_if(question)
    } else {
      paragraph(replies.nothing_waiting)
    }
    :no => paragraph(if offered is none { replies.nothing_waiting } else { replies.guess_dropped })
    :blame(findings) => @blame(findings)
    :withdraw(acts) => {
      @report.withdraw(acts.map(act => act.fact()))
      @read_report()
    }
    :report => @read_report()
    :submit => if @report.findings.is_empty() { @read_report() } else { @conclude() }
    :give_up => @conclude()
    :hint => paragraph(@hint())
    :leads => @leads()
    :notes => notebook.show(@evening, @known, @trials)
    :time => paragraph(@countdown?.time_line() else Confusion.unknown_command.advice)
    :staff => help.staff_list()
    :help => help.how_to_play(is_timed: @countdown is not none)
    :quit => {
      @is_over = true
      @farewell()
    }
  }
}

fn Game.interview(edit self, person: Person) -> List<Text> {
  account = testimony.account(@evening, person)
  @known.extend(account.told)
  @known.add(account.accusation)
  paragraph(interview.speak_account(@evening, person, account))
}

fn Game.ask(edit self, person: Person, subject: Detail) -> List<Text> {
  answer = testimony.answer(@evening, person, subject)
  @known.extend(answer.told)
  if answer.confirms { @known.add(subject) }
  referral = testimony.best_to_ask(@evening, subject, @known)
  paragraph(interview.speak_answer(@evening, person, subject, answer, referral))
}

fn Game.what_if(edit self, question: WhatIf) -> List<Text> {
  // The story that's told, and the note that's kept, are of this evening and this very question.
  claim before story.imagine(rerun, asked) { identical(rerun, old @evening) and asked == question }
  claim before story.Story.tell(told, _, _) {
    any story.imagine returned tale { tale == told }
  }

  claim @trials.any(trial => trial.question == question)

  // The notes gain a what-if exactly when they didn't have it.
  claim (@trials.size > (old @trials).size)
    == not (old @trials).any(trial => trial.question == question)
  claim if (old @trials).any(trial => trial.question == question) { has_same_notes(self, old self) }

  tale = story.imagine(@evening, question)
  lines = paragraph(tale.tell(@evening, @known))
  trial = Trial { question, is_soaked: tale.is_soaked, understudies: tale.understudies(@evening) }
  @known.extend(tale.beats.map(beat => beat.detail))
  prove tale.beats.all(beat => @known.has(beat.detail))
  _ = @trials.push_unique(trial)
  lines + trial.summary()
}

fn Game.read_back(edit self, question: WhatIf) -> List<Text> {
  proved require @countdown is none or names_only(question, @known)

  claim identical(self, Game { ..old self, offered: question })

  @offered = question
  replies.read_back(@evening, question)
}

fn Game.blame(edit self, findings: [Cause]) -> List<Text> {
  proved require findings.all(causes.is_in_order)

  proof details.all_are_in_order()
  acts = findings.flat_map(finding => finding.acts())
  for index, act in acts {
    invariant every earlier in acts[..index] { can_blame(@evening, @known, earlier) }

    if @objection_to_blaming(Detail.all[act]) is some(objection) { return paragraph(objection) }
  }

  prove every finding in findings {
    every act: Size {
      if causes.has_act(finding, act) { acts.has(act) }
    }
  }

  for finding in findings {
    invariant every act: Size {
      if @report.blames(act) { can_blame(@evening, @known, act) }
    }

    @report.blame(finding)
  }

  @read_report()
}

fn Game.objection_to_blaming(self, detail: Detail) -> Text? {
  claim (result is none) == can_blame(@evening, @known, detail.fact())

  if not @known.has(detail) {
    replies.heard_nothing(detail)
  } else if not detail.is_act() {
    replies.not_an_act(detail)
  } else if not @evening.happened(detail) {
    replies.never_happened(@evening, detail)
  } else {
    none
  }
}

fn Game.read_report(self) -> List<Text> { replies.report(@evening, @report.findings) }

fn Game.conclude(edit self) -> List<Text> {
  @is_over = true
  var lines = denouement.tell(@evening, verdict.weigh(@evening, @report))
  if @countdown is some(countdown) { lines.push(replies.finished(countdown)) }
  lines
}

// Suggests a next step, and never says what's a cause.
fn Game.hint(self) -> Text {
  known = Detail.all.filter(detail => @known.has(detail))
  for subject in known.reversed() {
    if testimony.best_to_ask(@evening, subject, @known) is some(person) {
      return replies.hint_to_ask(person, subject)
    }
  }

  for act in known.filter(detail => detail.is_act() and @evening.happened(detail)) {
    if not @trials.any(trial => trial.question.flipped == [act]) {
      return replies.hint_to_undo(act)
    }
  }

  replies.hint_to_judge
}

fn Game.leads(self) -> List<Text> { replies.leads(testimony.leads(@evening, @known)) }

fn Game.set_straight(edit self, detail: Detail) -> List<Text> {
  @known.add(detail)
  replies.in_fact(@evening, detail)
}
