// Finds the members of staff in the player's words. No other reading of a line knows about jobs.
import ./staff { Person }
import ./tokenizer { words_of }

// Turns "the porter" and "Marta the porter" into "marta", so that whatever reads the words next
// can't treat them differently from "Marta".
pub fn with_names_for_jobs(take typed: List<Text>) -> List<Text> {
  if not typed.any(word => job_words.has(word)) { return typed }

  var words = List<Text>(), at = 0
  while at < typed.size {
    var word: Str = typed[at]
    at += 1

    // More of the job may follow the name, as in "the head waiter Ines, the waiter".
    while longest_call(word, typed[at..]) is some(call) {
      word = call.person.name
      at += call.words.size - 1
    }

    words.push(word)
  }

  words
}

const job_words: Set<Text> = Set.of(Person.all.flat_map(person => words_of(person.job)))

// A way to call someone that has their job in it.
data Call { person: Person, words: List<Text> }

// The call that begins with `first`, and goes on with the start of `rest`.
fn longest_call(first: Str, rest: [Text]) -> read Call? {
  calls.first_where(call => {
    call.words[0] == first and rest.first_items(call.words.size - 1) == call.words[1..]
  })
}

// The longest come first. Beside a name, "chef" or "waiter" is enough.
const calls: List<Call> = Person.all
  .flat_map(person => {
    (name, job, trade) = (person.name, person.job, person.job.cut(' ').1 else person.job)
    ["", "the", "a", "our", "my"]
      .flat_map(the => [
        "{the} {job}",
        "{the} {job} {name}",
        "{the} {job}, {name}",
        "{the} {trade} {name}",
        "{name} {the} {job}",
        "{name}, {the} {job}",
        "{name} {the} {trade}",
        "{name}, {the} {trade}",
      ])
      .map(call => Call { person, words: words_of(call) })
  })
  .sorted_by(call => -call.words.size)

// Whom a question is put to.
pub data Addressee {
  person: Person,
  is_first_word: Bool,
  rest: List<Text>,  // The words after them, less their own name and the words of their job.
}

pub fn addressee_in(words: [Text]) -> Addressee? {
  (person, size) = try person_in(words)
  rest = words[size..].filter(word => word != person.name and not person.job.words().has(word))
  Addressee { person, is_first_word: size == 1, rest }
}

// Finds the first member of staff who's mentioned, and how many words that took.
//
// `with_names_for_jobs` has left any job whose words are apart or out of order, as in "the chef of
// pastry". Elsewhere such words may belong to a detail, but a question has to be put to somebody,
// so here they count.
fn person_in(words: [Text]) -> (Person, Size)? {
  var seen = Set<Text>()
  for at, word in words {
    seen.add(word)
    found = Person.all.first_where(person => {
      person.name == word or person.job.words().all(part => seen.has(part))
    })

    if found is some(person) { return (person, at + 1) }
  }

  none
}
