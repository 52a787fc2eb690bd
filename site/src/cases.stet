// The queues, and the names of their cases.

// `par` is a number of questions that is usually enough for the hints to prove a case.
pub table Queue | title: Str       | prize: Str        | people: Int | par: Int {
  bakery        | "The Bakery"     | "the last cake"   | 7           | 19
  theater       | "The Box Office" | "the last ticket" | 8           | 23
  door          | "The Green Door" | "the only key"    | 10          | 37
}

pub type CaseNumber = Int where 1 <= it <= 9999

// The same id always deals the same case.
pub data CaseId { queue: Queue, number: CaseNumber }

pub const first_case = CaseId { queue: :bakery, number: 1 }

// The name that's used in addresses and in saved games, such as "bakery-3".
pub fn CaseId.slug(self) -> Text { "{@queue.name}-{@number}" }

pub fn CaseId.parse(slug: Str) -> CaseId? {
  (name, some(digits)) = slug.cut('-') else return none
  CaseId { queue: try Queue.from_name(name), number: try CaseNumber.of(try digits.to_int()) }
}

pub fn CaseId.next(self) -> CaseId {
  CaseId { queue: @queue, number: CaseNumber.of(@number + 1) else 1 }
}

pub fn CaseId.seed(self) -> Int { @number * 10 + Int(@queue) }

test "a case's slug reads back" (id: CaseId) { expect CaseId.parse(id.slug()) == id }

expect CaseId.parse(each("", "bakery", "bakery-0", "bakery-x", "bank-1", "door-10000")) is none
