// The people who might be in a queue, and how they look. Every path is drawn round a head of radius
// 17 whose middle is at 0 0.
import random
import ./answers { Pair }
import ./cases { CaseId }

pub table Hairdo | behind: Literal                            | fringe: Literal {
  short          | ""                                         | "M-17.5-2C-21-25 21-25 17.5-2Q14-9 8-10Q-4-6-13-10Q-16-7-17.5-2Z"
  bob            | "M-21 14V-1A21 21 0 0 1 21-1V14Z"          | "M-18-3C-17-24 17-24 18-3Q4-5-2-11Q-8-5-18-3Z"
  long           | "M-22 25V-1A22 21 0 0 1 22-1V25Z"          | "M-18 0C-20-25 20-25 18 0Q8-5 0-12Q-8-5-18 0Z"
  bun            | "M-8-21a8 8 0 1 1 16 0a8 8 0 1 1-16 0"     | "M-18 0C-20-25 20-25 18 0Q8-5 0-12Q-8-5-18 0Z"
  curls          | "M-24-5a24 23 0 1 1 48 0a24 21 0 1 1-48 0" | "M-17-5C-15-23 15-23 17-5Q0-15-17-5Z"
  tails          | "M-28 6a7 9 0 1 1 14 0a7 9 0 1 1-14 0M14 6a7 9 0 1 1 14 0a7 9 0 1 1-14 0" | "M-18-4C-17-24 17-24 18-4Q0-10-18-4Z"
  tufts          | "M-21-4a6 7 0 1 1 12 0a6 7 0 1 1-12 0M9-4a6 7 0 1 1 12 0a6 7 0 1 1-12 0" | ""
}

pub table Hat | path: Literal {
  bare        | ""
  bowler      | "M-15-11C-16-32 16-32 15-11H22a2 2 0 0 1 0 4H-22a2 2 0 0 1 0-4Z"
  beret       | "M-17-8C-32-17-8-28 4-24l1-4 3 1-1 4C20-21 23-12 16-9Q0-14-17-8Z"
  topper      | "M-12-12L-14-33H14L12-12H21a2 2 0 0 1 0 4H-21a2 2 0 0 1 0-4Z"
  beanie      | "M-18-6V-12Q-16-23-4-24a5 5 0 1 1 8 0Q16-23 18-12V-6Q0-11-18-6Z"
  sunhat      | "M-14-13C-13-29 13-29 14-13Q26-11 29-4Q0-12-29-4Q-26-11-14-13Z"
}

pub type Feature = plain | glasses | moustache | beard

pub table Character | title: Str | coat: Literal | skin: Literal | hair: Literal | hairdo: Hairdo
    | hat: Hat | feature: Feature {
  ada   | "Ada"   | "#d1603d" | "#f3cdb0" | "#3a2a28" | :bob   | :bare   | :glasses
  bruno | "Bruno" | "#3f6fb0" | "#e0ac84" | "#4a3222" | :short | :bowler | :moustache
  cleo  | "Cleo"  | "#d9a021" | "#8d5a3b" | "#241a1c" | :curls | :bare   | :plain
  dev   | "Dev"   | "#2f8f83" | "#b97f55" | "#1f1a1e" | :short | :bare   | :beard
  edie  | "Edie"  | "#9068b8" | "#f5d5c0" | "#b9b7c0" | :bun   | :bare   | :glasses
  finn  | "Finn"  | "#5e9440" | "#f7d2b6" | "#c8642a" | :short | :beanie | :plain
  gus   | "Gus"   | "#8a6244" | "#eebf9d" | "#a9a5a0" | :tufts | :bare   | :moustache
  hana  | "Hana"  | "#d4638f" | "#f0cfa8" | "#1f1c28" | :long  | :beret  | :plain
  ivo   | "Ivo"   | "#525a78" | "#ecc6a6" | "#7a4a26" | :short | :topper | :beard
  june  | "June"  | "#3fa0c9" | "#f6d3b8" | "#dfae45" | :tails | :bare   | :plain
  kofi  | "Kofi"  | "#a23648" | "#7a4b31" | "#1c1618" | :short | :bare   | :glasses
  lola  | "Lola"  | "#93992f" | "#c98f66" | "#5a2c20" | :long  | :sunhat | :plain
}

// Who plays each person of a case, in alphabetical order.
pub type Cast = List<Character>

pub fn cast_for(id: CaseId) -> Cast {
  // The dealer uses the seed's own numbers, so a separate stream keeps a face from being a clue.
  var rng = random.stream(id.seed(), 1)
  rng.sample(Character.all, id.queue.people).sorted_by(character => character.title)
}

pub fn names_of(people: [Int], cast: [Character]) -> Text {
  listed(people.map(person => "{cast[person].title}"))
}

// Such as "Ada–Bruno".
pub fn pair_name(pair: Pair, cast: [Character]) -> Text {
  "{cast[pair.low].title}–{cast[pair.high].title}"
}

// "Ada", "Ada and Bruno", or "Ada, Bruno and Cleo".
pub fn listed(names: [Text]) -> Text {
  if names.size < 2 { return names.join("") }
  "{names[..names.size - 1].join(", ")} and {names[names.size - 1]}"
}

expect names_of([1], Character.all) == "Bruno"
expect names_of([0, 1, 3], Character.all) == "Ada, Bruno and Dev"
