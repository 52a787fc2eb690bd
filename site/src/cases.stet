// The queues, and the names of their cases.

// `par` is a number of questions that is usually enough for the hints to prove an ordinary case,
// and `gaps` is how many answers a cold case's file lacks.
pub table Queue | title: Str       | prize: Str        | people: Int | par: Int | gaps: Int {
  bakery        | "The Bakery"     | "the last cake"   | 7           | 19       | 6
  theater       | "The Box Office" | "the last ticket" | 8           | 23       | 7
  door          | "The Green Door" | "the only key"    | 10          | 37       | 8
}

pub type CaseNumber = Int where 1 <= it <= 9999
pub const cold_cases_in_a_queue = 40

// The same id always deals the same case.
pub data CaseId { queue: Queue, number: CaseNumber, is_cold: Bool = false }
  where not is_cold or number <= cold_cases_in_a_queue

pub const first_case = CaseId { queue: :bakery, number: 1 }

// This is none if there's no such case.
pub fn CaseId.of(queue: Queue, number: Int, is_cold: Bool) -> CaseId? {
  if is_cold and number > cold_cases_in_a_queue { return none }
  CaseId { queue, number: try CaseNumber.of(number), is_cold }
}

// The name that's used in addresses and in saved games, such as "bakery-3" or "cold-door-1".
pub fn CaseId.slug(self) -> Text {
  "{if @is_cold { "cold-" } else { "" }}{@queue.name}-{@number}"
}

pub fn CaseId.parse(slug: Str) -> CaseId? {
  after_cold = slug.strip_prefix("cold-")
  (name, some(digits)) = (after_cold else slug).cut('-') else return none
  CaseId.of(try Queue.from_name(name), try digits.to_int(), after_cold is not none)
}

// What the player calls it within its queue, such as "case 3" or "cold case 1".
pub fn CaseId.label(self) -> Text { "{if @is_cold { "cold case" } else { "case" }} {@number}" }

// Its name in a sentence, such as "The Bakery's cold case 2".
pub fn CaseId.title(self) -> Text { "{@queue.title}'s {@label()}" }

pub fn CaseId.next(self) -> CaseId {
  CaseId.of(@queue, @number + 1, @is_cold) else CaseId { ..self, number: 1 }
}

pub fn CaseId.seed(self) -> Int {
  @number * 10 + Int(@queue) + if @is_cold { 5 } else { 0 }
}

test "a case's slug reads back" (id: CaseId) { expect CaseId.parse(id.slug()) == id }

expect CaseId.parse(each("", "bakery", "bakery-0", "bakery-x", "bank-1", "door-10000")) is none
expect CaseId.parse(each("cold-1", "cold-door-0", "cold-door-41", "cold-cold-door-1")) is none

test "the next case is of the same kind, and the first follows the last" {
  (slug, next) = each(
    ("door-40", "door-41"),
    ("door-9999", "door-1"),
    ("cold-door-39", "cold-door-40"),
    ("cold-door-40", "cold-door-1"),
  )
  expect CaseId.parse(slug).map(id => id.next().slug()) == next
}
