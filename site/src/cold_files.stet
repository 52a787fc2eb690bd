// Few files make a good cold case, and finding one takes too long to do as the page opens. So they
// were found beforehand, by find_cold_case in dealer.tests, which also checks every one.
import ./answers { Pair }
import ./cases { CaseId }

// The seed that a cold case's day is dealt from, and the pairs that its file lacks.
pub data Recipe { seed: Int, gaps: List<Pair> }

// Each line has a case's slug, its seed, and the two digits of each missing pair.
const recipes: Str = embed "cold_files.txt"

// This is none for an ordinary case.
pub fn recipe_for(id: CaseId) -> Recipe? {
  claim (result is none) == not id.is_cold

  if not id.is_cold { return none }
  line = recipes.lines().first_where(line => line.starts_with("{id.slug()} "))
    else panic("every cold case has a line")
  words = line.words().list()
  Recipe {
    seed: words[1].to_int() else panic("a seed is a number"),
    gaps: words[2..].map(digits => Pair(Int(digits[0] - '0'), Int(digits[1] - '0'))),
  }
}
