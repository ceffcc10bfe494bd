// Answers a what-if with the story of the evening that would have been.
import ./causal
import ./details { Detail }
import ./evening { Evening }
import ./prose

// Each of `flipped` goes the other way, and each of `kept` stays as it really was.
pub data WhatIf { flipped: List<Detail>, kept: List<Detail> = [] }

pub spec fn WhatIf.names(self, detail: Detail) -> Bool { @flipped.has(detail) or @kept.has(detail) }

// Why a detail is in the story.
pub type Turn =
  | flipped
  | kept
  | changed
  | unmoved    // Something pushed it toward changing, but it didn't.
  | untouched  // Only the ending is told even then.

pub data Beat { detail: Detail, happens: Bool, turn: Turn }

// The beats are in the order of time, and the last is about the soaking.
pub data Story { beats: List<Beat>, is_soaked: Bool }

pub fn imagine(evening: Evening, question: WhatIf) -> Story {
  spec named = question.flipped.map(detail => detail.fact())
  spec rerun = evening.world.what_if(named, question.kept.map(detail => detail.fact()))

  // It tells the rerun truly, and leaves out no change and no detail of the question.
  claim every beat in result.beats { beat.happens == rerun[beat.detail.fact()] }
  claim every detail: Detail {
    if rerun[detail.fact()] != evening.happened(detail)
        or question.flipped.has(detail)
        or question.kept.has(detail) {
      result.beats.any(beat => beat.detail == detail)
    }
  }

  // Each detail of the question goes as it was asked to, and only a change is told as one.
  claim every beat in result.beats {
    (beat.turn is :flipped) == question.flipped.has(beat.detail)
      and (beat.turn is :kept)
        == (question.kept.has(beat.detail) and not question.flipped.has(beat.detail))
      and (beat.turn is :flipped | :changed) == (beat.happens != evening.happened(beat.detail))
  }

  // It ends by saying whether the banquet is soaked.
  claim result.is_soaked == rerun[Detail.soaking.fact()]
  claim result.beats.last() is some(ending) and ending.detail == :soaking

  // The story departs from the real evening only in what depends on the named details.
  claim every beat in result.beats {
    beat.happens == evening.happened(beat.detail)
      or causal.depends_on(evening.world.model, beat.detail.fact(), named)
  }

  other = evening.world.what_if(
    question.flipped.map(detail => detail.fact()),
    question.kept.map(detail => detail.fact()),
  )

  beats = Detail.all.filter_map(detail => {
    turn = try turn_of(evening, question, other, detail)
    Beat { detail, happens: other[detail.fact()], turn }
  })

  Story { beats, is_soaked: other[Detail.soaking.fact()] }
}

fn turn_of(evening: Evening, question: WhatIf, other: [Bool], detail: Detail) -> Turn? {
  if question.flipped.has(detail) { return :flipped }
  if question.kept.has(detail) { return :kept }

  happens = other[detail.fact()]
  if happens != evening.happened(detail) { return :changed }

  is_pushed = detail.ingredients().any(part => {
    evening.happened(part) == happens and other[part.fact()] != happens
  })

  if is_pushed { :unmoved } else if detail == :soaking { :untouched } else { none }
}

// The acts that stepped in for one that really happened, earliest first.
pub fn Story.understudies(self, evening: Evening) -> List<Detail> {
  @beats.filter(beat => beat.is_understudy(evening)).map(beat => beat.detail)
}

fn Beat.is_understudy(self, evening: Evening) -> Bool {
  @turn is :changed and @happens and @detail.entry.unless.any(other => evening.happened(other))
}

// A detail that isn't `known` yet comes with its name.
pub fn Story.tell(self, evening: Evening, known: Set<Detail>) -> Text {
  var sentences = List<Text>()
  for index, beat in @beats {
    clause = prose.clause(evening, beat.detail, beat.happens)
    is_named = not known.has(beat.detail) or beat.turn is :flipped | :kept
    tag = if is_named { " {prose.tag(beat.detail)}" } else { "" }
    sentences.push("{opening(beat, @beats[..index], evening)} {clause}{tag}.")
  }

  sentences.push(@ending())
  sentences.join(" ")
}

// The words that lead into a beat from those before it.
fn opening(beat: Beat, earlier: [Beat], evening: Evening) -> Text {
  time = beat.detail.entry.time
  previous = earlier.last() else {
    return "Wind the clock back to {time}. {if beat.turn is :kept { "As before," } else { "This time," }}"
  }

  follows = is_a_reason(previous, beat, earlier, evening)
  match beat.turn {
    :flipped => "Suppose too that at {time},"
    :kept => "Suppose that at {time}, just as before,"
    :changed if beat.is_understudy(evening) => "But fate had an understudy. At {time},"
    :changed if follows and previous.detail.entry.time == time =>
      prose.vary(["So", "And so"], earlier.size)
    :changed if follows =>
      prose.vary(["Which meant that by {time},", "So at {time},", "Come {time},"], earlier.size)
    :changed => "At {time}, in this other evening,"
    :unmoved if beat.happens =>
      prose.vary(["Even so, at {time}", "And yet at {time},"], earlier.size)
    :unmoved => "Even then, at {time},"
    :untouched => "There the ripples died away, and at {time}"
  }
}

// Whether the change in `reason` completed a way to the beat, or broke one that really led to it.
fn is_a_reason(reason: Beat, beat: Beat, earlier: [Beat], evening: Evening) -> Bool {
  if reason.turn is not :flipped | :changed { return false }

  beat.detail.entry.ways.any(way => {
    way.has(reason.detail) and way.all(part => {
      // A story leaves out no change, so what it doesn't tell went as it really did.
      told = earlier.first_where(each => each.detail == part)?.happens
      if beat.happens { told else evening.happened(part) } else { evening.happened(part) }
    })
  })
}

fn Story.ending(self) -> Text {
  turn = @beats.sum(beat => beat.detail.fact())
  if @is_soaked { return prose.vary(wet_endings, turn) }

  // The alarm really did trip, so it only hasn't if the story says so.
  is_close_call = not @beats.any(beat => {
    (beat.detail == :alarm and not beat.happens)
      or (beat.detail == :soaking and beat.turn is :flipped)
  })

  prose.vary(if is_close_call { close_calls } else { dry_endings }, turn)
}

const wet_endings: List<Str> = [
  "The guest of honour finished her speech under a soup tureen.",
  "A bread roll floated slowly past the top table.",
  "The mayor wrung out his sash and asked for the manager.",
  "The tuba filled from the top.",
  "Somebody's hairpiece set sail for the lobby.",
]

const close_calls: List<Str> = [
  "You had hit the cancel button yourself, with four seconds to spare.",
  "You had reached the cancel button just in time, and nobody ever thanked you.",
]

const dry_endings: List<Str> = [
  "Everyone went home dry, and complained about the coffee.",
  "The speeches ran their full length, which some thought worse.",
  "The only thing spilled all night was a little gossip.",
  "You locked up at midnight, in dry socks.",
]
