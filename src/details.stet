// Everything that can happen at the banquet, in the order of time. An evening is one choice of
// which circumstances arise and which acts the staff are inclined to.
import ./staff { Person, Place }

pub type Kind =
  | circumstance                            // Nobody's doing.
  | mishap                                  // Follows from earlier details, whatever anyone wants.
  | act(doers: List<Person>, excuse: Text)  // Only an act can be blamed.

// `yes` and `no` say that the detail did or didn't happen, and an act's follow its doer's name. A
// what-if can force a detail either way, so they don't say why. An excuse gives no facts at all.
pub data Entry {
  time: Text,
  place: Place,
  kind: Kind,
  percent: Int = 100,  // The share of evenings on which it happens, if one of its ways does.
  ways: List<List<Detail>> = [[]],  // See `causal.Rule`.
  unless: List<Detail> = [],
  yes: Text,
  no: Text,
  quirks: Quirks = Quirks {},
}

// The player's words are read against a detail's name, `yes` and `no`. These say where that would
// mislead, so go through them for each new detail.
pub data Quirks {
  // Its name is what went missing, so "there had been brandy" doesn't ask for [brandy] to happen.
  is_named_for_a_lack: Bool = false,

  // An "on", "off", "up" or "down" only means what it does in the descriptions beside this word.
  // The cloche "on its hook" is the opposite of the cloche "on".
  particle_partner: Text? = none,

  // A word of the descriptions that asks about something else, and so leaves the way unsettled.
  // Whether the alarm is cancelled doesn't say whether it trips.
  beside_the_point: Text? = none,

  // Words of an act's `yes` that look like a denial of it, though they're the act itself.
  seeming_denial: Text? = none,
}

// A case's name is the word that the player calls it by.
pub table Detail | entry: Entry {
  rain
    | Entry {
      time: "5:00",
      place: :lobby,
      kind: :circumstance,
      percent: 50,
      yes: "the rain set in for the night",
      no: "the rain held off",
    }
  wind
    | Entry {
      time: "5:10",
      place: :lobby,
      kind: :circumstance,
      percent: 55,
      yes: "a stiff wind got up from the east",
      no: "there was not a breath of wind",
    }
  ladder
    | Entry {
      time: "5:20",
      place: :lobby,
      percent: 40,
      kind: :act([:marta, :felix], "It's called being neighbourly."),
      yes: "lent the tall ladder to the florist next door",
      no: "kept the tall ladder in its cupboard",
      quirks: Quirks { is_named_for_a_lack: true },
    }
  chirp
    | Entry {
      time: "5:30",
      place: :lobby,
      kind: :circumstance,
      percent: 40,
      yes: "the fire panel began to chirp about a flat battery",
      no: "the fire panel gave not one chirp",
    }
  chair
    | Entry {
      time: "5:40",
      place: :dining_room,
      percent: 75,
      ways: [[:ladder]],
      kind: :act([:felix, :ines], "I can't be blamed for my height."),
      yes: "hung half the garlands from a chair, at arm's length",
      no: "waited to hang the garlands properly, without a chair",
    }
  tape
    | Entry {
      time: "5:50",
      place: :dining_room,
      percent: 45,
      kind: :act([:felix, :marta, :ines], "Nails leave holes."),
      yes: "stuck up the ends of the garlands with parcel tape",
      no: "used nails on the garlands instead of tape",
      quirks: Quirks { particle_partner: "nails" },
    }
  napkin
    | Entry {
      time: "6:00",
      place: :lobby,
      percent: 60,
      ways: [[:chirp]],
      kind: :act([:marta, :ines, :ravi], "A person has only so many nerves."),
      yes: "stuffed a napkin into the fire panel's buzzer",
      no: "left the fire panel's buzzer free of napkins",
    }
  palm
    | Entry {
      time: "6:05",
      place: :lobby,
      percent: 22,
      kind: :act([:ines, :felix], "That panel is an eyesore."),
      yes: "dragged the potted palm in front of the fire panel",
      no: "left the potted palm by the stairs",
    }
  cards
    | Entry {
      time: "6:10",
      place: :dining_room,
      percent: 50,
      kind: :act([:felix, :ines], "It made a lovely rainbow."),
      yes: "rearranged the place cards by colour",
      no: "laid out the place cards by the plan",
    }
  sauce
    | Entry {
      time: "6:15",
      place: :kitchen,
      percent: 30,
      kind: :act([:odile], "A sauce has needs."),
      yes: "tipped most of the flambé brandy into the pepper sauce",
      no: "made the pepper sauce with plain stock",
    }
  extractor
    | Entry {
      time: "6:20",
      place: :kitchen,
      percent: 35,
      kind: :act([:odile, :marta, :benno], "It was a semi-final."),
      yes: "switched off the kitchen extractor to hear the football",
      no: "left the kitchen extractor running",
      quirks: Quirks { is_named_for_a_lack: true },
    }
  ovens
    | Entry {
      time: "6:25",
      place: :kitchen,
      percent: 30,
      kind: :act([:odile, :benno], "Cold plates are a kind of insult."),
      yes: "lit all four ovens to warm the plates",
      no: "warmed the plates in just one oven",
    }
  bass
    | Entry {
      time: "6:30",
      place: :dining_room,
      percent: 28,
      kind: :act([:marta, :felix, :ravi], "Have you ever tried lifting one?"),
      yes: "parked the double bass case in the side aisle",
      no: "stowed the double bass case under the stage",
    }
  rounds
    | Entry {
      time: "6:35",
      place: :bar,
      percent: 30,
      kind: :act([:ravi], "Musicians are thirsty people."),
      yes: "stood the band several rounds of the flambé brandy",
      no: "stood the band a round of lemonade",
    }
  crates
    | Entry {
      time: "6:40",
      place: :lobby,
      percent: 40,
      kind: :act([:marta, :ravi], "I have two hands, at most."),
      yes: "left the empty crates lying about the lobby",
      no: "took the empty crates down to the cellar",
    }
  cousins
    | Entry {
      time: "6:45",
      place: :lobby,
      kind: :circumstance,
      percent: 45,
      yes: "nine uninvited cousins turned up",
      no: "no uninvited cousins turned up",
    }
  coats
    | Entry {
      time: "6:50",
      place: :lobby,
      percent: 50,
      ways: [[:rain]],
      kind: :act([:marta, :felix], "Wool needs air."),
      yes: "wheeled the rail of coats across the fire panel",
      no: "kept the rail of coats in the cloakroom",
    }
  table
    | Entry {
      time: "6:55",
      place: :dining_room,
      percent: 70,
      ways: [[:cousins]],
      kind: :act([:ines, :felix], "In this house, everybody sits."),
      yes: "set up an extra table across the side aisle",
      no: "made do without an extra table",
    }
  photographer
    | Entry {
      time: "7:00",
      place: :dining_room,
      percent: 40,
      kind: :act([:ines, :benno], "Publicity doesn't grow on trees."),
      yes: "promised the photographer a good shot of the dessert",
      no: "promised the photographer nothing",
    }
  heat
    | Entry {
      time: "7:05",
      place: :kitchen,
      kind: :mishap,
      ways: [[:extractor], [:ovens]],
      yes: "the heat in the kitchen became unbearable",
      no: "the heat in the kitchen stayed bearable",
    }
  door
    | Entry {
      time: "7:15",
      place: :kitchen,
      percent: 80,
      ways: [[:heat]],
      kind: :act([:marta, :odile, :benno], "Even staff have to breathe."),
      yes: "propped the yard door open with a sack of onions",
      no: "left the yard door shut",
    }
  wine
    | Entry {
      time: "7:20",
      place: :bar,
      percent: 55,
      kind: :act([:ravi, :ines], "It was a celebration, not a chemistry lesson."),
      yes: "poured the wine with a very generous hand",
      no: "poured the wine by the measure",
    }
  window
    | Entry {
      time: "7:22",
      place: :dining_room,
      percent: 35,
      kind: :act([:felix, :ines, :ravi], "Eighty people, all wearing scent."),
      yes: "threw open the big sash window",
      no: "left the big sash window closed",
    }
  cat
    | Entry {
      time: "7:25",
      place: :kitchen,
      kind: :mishap,
      ways: [[:door], [:window]],
      yes: "the neighbour's cat strolled into the kitchen",
      no: "the neighbour's cat stayed outside",
    }
  salmon
    | Entry {
      time: "7:30",
      place: :kitchen,
      percent: 45,
      kind: :act([:odile, :marta], "A fish must rest."),
      yes: "left the poached salmon on a low shelf",
      no: "put the poached salmon in the fridge",
    }
  soup
    | Entry {
      time: "7:35",
      place: :kitchen,
      percent: 22,
      kind: :act([:odile, :benno], "I was thinking about my mother."),
      yes: "salted the soup twice, so it had to be made again",
      no: "salted the soup just once",
    }
  theft
    | Entry {
      time: "7:40",
      place: :kitchen,
      kind: :mishap,
      ways: [[:cat, :salmon]],
      yes: "the main course left the building in the jaws of a cat",
      no: "the main course escaped theft",
    }
  urn
    | Entry {
      time: "7:50",
      place: :dining_room,
      percent: 45,
      kind: :act([:ravi, :felix], "A watched urn never boils."),
      yes: "left the tea urn boiling with its lid off",
      no: "put the lid on the tea urn",
      quirks: Quirks { particle_partner: "lid" },
    }
  delay
    | Entry {
      time: "7:55",
      place: :kitchen,
      kind: :mishap,
      ways: [[:theft], [:soup]],
      yes: "the kitchen fell badly behind with the orders",
      no: "the kitchen kept pace with the orders",
    }
  fan
    | Entry {
      time: "8:00",
      place: :dining_room,
      percent: 25,
      kind: :act([:marta, :felix], "I like to keep things moving."),
      yes: "aimed the big floor fan down the dining room",
      no: "left the big floor fan unplugged",
      quirks: Quirks { particle_partner: "room" },
    }
  amplifier
    | Entry {
      time: "8:05",
      place: :dining_room,
      percent: 45,
      kind: :act([:ravi, :felix], "That dial goes to twelve, you know."),
      yes: "turned the band's amplifier up to ten",
      no: "left the band's amplifier at four",
    }
  uncles
    | Entry {
      time: "8:10",
      place: :dining_room,
      kind: :mishap,
      ways: [[:cards]],
      yes: "two feuding uncles found themselves side by side",
      no: "the two feuding uncles sat far apart",
    }
  band
    | Entry {
      time: "8:20",
      place: :dining_room,
      percent: 70,
      ways: [[:delay]],
      kind: :act([:ines, :ravi], "Nobody looks at a watch during a polka."),
      yes: "told the band to play on without a break",
      no: "let the band take its break",
      quirks: Quirks { seeming_denial: "without a break" },
    }
  steam
    | Entry {
      time: "8:30",
      place: :dining_room,
      kind: :mishap,
      ways: [[:urn]],
      yes: "steam gathered under the dining room ceiling",
      no: "the dining room ceiling stayed clear of steam",
    }
  bulb
    | Entry {
      time: "8:35",
      place: :lobby,
      percent: 40,
      kind: :circumstance,
      yes: "the only bulb in the lobby blew",
      no: "the bulb in the lobby burned on",
      quirks: Quirks { is_named_for_a_lack: true },
    }
  curtain
    | Entry {
      time: "8:38",
      place: :lobby,
      percent: 30,
      kind: :act([:ines, :felix], "It gives the room a sense of occasion."),
      yes: "drew the velvet curtain across the lobby",
      no: "left the velvet curtain tied back",
    }
  brandy
    | Entry {
      time: "8:40",
      place: :bar,
      kind: :mishap,
      ways: [[:sauce], [:rounds]],
      yes: "there was too little brandy left for the dessert",
      no: "there was plenty of brandy for the dessert",
      quirks: Quirks { is_named_for_a_lack: true },
    }
  garlands
    | Entry {
      time: "8:45",
      place: :dining_room,
      kind: :mishap,
      ways: [[:chair, :rain], [:tape, :steam]],
      yes: "the paper garlands, limp with damp, drooped low over the diners",
      no: "the paper garlands hung safely overhead",
    }
  rum
    | Entry {
      time: "8:50",
      place: :bar,
      percent: 80,
      ways: [[:brandy]],
      kind: :act([:ravi, :benno], "A spirit is a spirit."),
      yes: "filled the dessert's jug with overproof rum",
      no: "kept the overproof rum on its shelf",
      quirks: Quirks { particle_partner: "shelf" },
    }
  kirsch
    | Entry {
      time: "8:55",
      place: :bar,
      percent: 45,
      kind: :act([:ravi, :ines], "I like to be prepared."),
      yes: "left a spare bottle of kirsch on the dessert trolley",
      no: "locked the spare kirsch in the bar",
    }
  crater
    | Entry {
      time: "8:58",
      place: :kitchen,
      percent: 40,
      kind: :circumstance,
      yes: "the top of the meringue sank into a deep crater",
      no: "the meringue rose to a perfect peak, with no crater",
    }
  lamp
    | Entry {
      time: "9:00",
      place: :kitchen,
      percent: 22,
      kind: :act([:benno, :odile, :felix], "Warm spirit lights first time."),
      yes: "stood the dessert's jug under the heat lamp",
      no: "kept the dessert's jug away from the lamp",
    }
  cloche
    | Entry {
      time: "9:02",
      place: :kitchen,
      percent: 30,
      kind: :act([:benno, :felix], "Half of a dessert is the reveal."),
      yes: "covered the dessert, jug included, with a silver cloche",
      no: "left the silver cloche on its hook",
      quirks: Quirks { particle_partner: "hook" },
    }
  measure
    | Entry {
      time: "9:05",
      place: :kitchen,
      percent: 32,
      kind: :act([:benno, :odile], "Art is not made by the thimble."),
      yes: "poured a triple measure over the dessert",
      no: "poured a single measure over the dessert",
    }
  splash
    | Entry {
      time: "9:08",
      place: :kitchen,
      ways: [[:kirsch]],
      unless: [:rum, :measure],
      kind: :act([:felix, :marta], "It looked so sad."),
      yes: "gave the dessert a long splash of kirsch for luck",
      no: "let the dessert go without an extra splash",
    }
  fuel
    | Entry {
      time: "9:10",
      place: :kitchen,
      kind: :mishap,
      ways: [[:rum, :crater], [:measure, :crater], [:splash, :crater]],
      yes: "the dessert held enough fuel to reach orbit",
      no: "the dessert held no more fuel than the recipe says",
    }
  fumes
    | Entry {
      time: "9:12",
      place: :kitchen,
      kind: :mishap,
      ways: [[:lamp, :cloche]],
      yes: "warm fumes hung about the dessert",
      no: "the dessert gave off no fumes",
      quirks: Quirks { particle_partner: "gave" },
    }
  quarrel
    | Entry {
      time: "9:14",
      place: :dining_room,
      kind: :mishap,
      ways: [[:uncles, :wine]],
      yes: "the uncles began a bellowing quarrel about a boat",
      no: "the uncles' old quarrel about a boat lay buried",
    }
  castor
    | Entry {
      time: "9:14",
      place: :kitchen,
      percent: 40,
      kind: :circumstance,
      yes: "the slim trolley lost a castor, leaving only the wide one",
      no: "the slim trolley kept every castor",
      quirks: Quirks { is_named_for_a_lack: true },
    }
  aisle
    | Entry {
      time: "9:15",
      place: :dining_room,
      kind: :mishap,
      ways: [[:bass, :castor], [:table, :castor]],
      yes: "the side aisle was too narrow for the trolley",
      no: "the side aisle was clear enough for the trolley",
      quirks: Quirks { is_named_for_a_lack: true },
    }
  shortcut
    | Entry {
      time: "9:16",
      place: :dining_room,
      percent: 50,
      ways: [[:delay]],
      kind: :act([:ines, :odile], "Time is money, and the ice cream was both."),
      yes: "ordered the trolley to take a shortcut across the dance floor",
      no: "allowed the trolley no shortcut",
    }
  wave
    | Entry {
      time: "9:18",
      place: :dining_room,
      ways: [[:photographer]],
      unless: [:aisle, :shortcut],
      kind: :act([:ines, :felix], "The light is better there."),
      yes: "waved the trolley into the middle for a picture",
      no: "waved the trolley nowhere",
    }
  trolley
    | Entry {
      time: "9:20",
      place: :dining_room,
      kind: :mishap,
      ways: [[:aisle], [:shortcut], [:wave]],
      yes: "the trolley came to rest right under the heat sensor",
      no: "the trolley stopped in its usual corner",
    }
  draught
    | Entry {
      time: "9:21",
      place: :dining_room,
      kind: :mishap,
      ways: [[:door, :wind], [:window, :wind], [:fan]],
      yes: "a draught ran the length of the dining room",
      no: "there was no draught in the dining room",
    }
  stack
    | Entry {
      time: "9:22",
      place: :lobby,
      ways: [[:crates]],
      unless: [:palm, :coats],
      kind: :act([:marta, :felix], "Somebody might have tripped."),
      yes: "tidied the crates into a stack against the fire panel",
      no: "built no stack of crates",
    }
  button
    | Entry {
      time: "9:23",
      place: :lobby,
      kind: :mishap,
      ways: [[:palm, :bulb], [:coats, :bulb], [:stack, :bulb]],
      yes: "there was no finding the fire panel's cancel button",
      no: "the fire panel's cancel button was easy to find",
      quirks: Quirks { is_named_for_a_lack: true },
    }
  din
    | Entry {
      time: "9:24",
      place: :dining_room,
      kind: :mishap,
      ways: [[:band, :amplifier], [:quarrel]],
      yes: "the din was enough to rattle the spoons",
      no: "there was no din, only a polite murmur",
    }
  buzzer
    | Entry {
      time: "9:25",
      place: :lobby,
      kind: :mishap,
      ways: [[:napkin, :curtain], [:din]],
      yes: "nobody could have heard the fire panel's buzzer",
      no: "anybody could have heard the fire panel's buzzer",
      quirks: Quirks { is_named_for_a_lack: true },
    }
  dessert
    | Entry {
      time: "9:30",
      place: :dining_room,
      kind: :circumstance,
      yes: "the dessert, a bombe Alaska, was set alight as planned",
      no: "the dessert, a bombe Alaska, was served unlit",
    }
  flame
    | Entry {
      time: "9:30",
      place: :dining_room,
      kind: :mishap,
      ways: [[:dessert, :fuel], [:dessert, :fumes]],
      yes: "a flame shot up as tall as a waiter",
      no: "no flame rose high enough to trouble an eyebrow",
    }
  blaze
    | Entry {
      time: "9:31",
      place: :dining_room,
      kind: :mishap,
      ways: [[:garlands, :flame], [:garlands, :dessert, :draught]],
      yes: "a paper garland went up in a blaze",
      no: "not one garland was set ablaze",
    }
  alarm
    | Entry {
      time: "9:31",
      place: :dining_room,
      kind: :mishap,
      ways: [[:flame, :trolley], [:blaze]],
      yes: "the alarm tripped, leaving thirty seconds to cancel it",
      no: "the alarm never stirred",
      quirks: Quirks { beside_the_point: "cancel" },
    }
  soaking
    | Entry {
      time: "9:32",
      place: :dining_room,
      kind: :mishap,
      ways: [[:alarm, :button], [:alarm, :buzzer]],
      yes: "the sprinklers opened over eighty guests",
      no: "the sprinklers stayed shut",
    }
}

// The detail's number in a `causal.Model`.
pub fn Detail.fact(self) -> Size {
  claim result < Detail.all.size and Detail.all[result] == self

  Int(self)
}

// Whether they're in the order of time, with none repeated.
pub spec fn are_in_order(details: [Detail]) -> Bool {
  every later in 0..details.size {
    every earlier in 0..later { Int(details[earlier]) < Int(details[later]) }
  }
}

pub proof fn all_are_in_order() {
  claim every fact in 0..Detail.all.size { Int(Detail.all[fact]) == fact }
  claim are_in_order(Detail.all)
}

pub proof fn filter_keeps_order(details: [Detail], keeps: fn(Detail) -> Bool) {
  require are_in_order(details)

  claim are_in_order(details.filter(keeps))
}

pub fn Detail.is_act(self) -> Bool { @entry.kind is :act(..) }

// The details that can help to bring this one about.
pub fn Detail.ingredients(self) -> List<Detail> { @entry.ways.flat_map(way => way) }

// Everyone saw these, including the manager.
pub fn Detail.is_public(self) -> Bool { self is :dessert | :soaking }
