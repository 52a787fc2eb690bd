// The state of the case that's open. All of it is worked out from the case's id and its saved file.
// That file may hold changes from another tab that this one hasn't heard of, so each change is made
// to the file as `change_file` finds it, and never to this tab's copy.
import ./answers { Pair }
import ./cases { CaseId }
import ./cast { cast_for }
import ./cold_files { recipe_for }
import ./dealer { deal }
import ./hint_price { price_of_hint }
import ./inquiry { Inquiry, Move }
import ./missed_saves { Outcome, Shown, try_move }
import ./mystery { Mystery }
import ./pencil { PencilStroke, apply_pencil, guesses_in, supposing }
import ./score { score_of }
import ./shelf { CaseFile, change_file, file_of }
import ./sketch { Stroke, first_sketch, is_sketch_for, redrawn }
import ./timeline { Timeline }

// Only a cold case has `gaps`, which are the pairs that its file lacks.
data Deal { mystery: Mystery, gaps: List<Pair>? }

fn Deal.inquiry_after(self, moves: [Move]) -> Inquiry {
  Inquiry.resume(@mystery, moves, gaps: @gaps)
}

pub helper game(case_id: CaseId) {
  live file = file_of(case_id)
  live moves = @file.moves

  // Views get the mystery from the inquiry's solution, and so only once the case is closed.
  live dealt = Deal { mystery: deal(case_id), gaps: recipe_for(case_id)?.gaps }

  pub live id = case_id
  pub live queue = case_id.queue
  pub live cast = cast_for(case_id)
  pub live inquiry = @dealt.inquiry_after(@moves)
  pub live hint_price = price_of_hint(@inquiry)

  pub live sketch = sketch_in(@file, @queue.people)
  pub live score = score_of(@inquiry, @sketch, @queue.par)

  // The pairs that a cold case still has no answer for. An ordinary case doesn't list its own.
  pub live missing: List<Pair> = if case_id.is_cold {
    @inquiry.answers.missing(@queue.people)
  } else {
    []
  }

  pub live guesses = guesses_in(@file, @inquiry)

  // This is for the player to think with. Whatever counts as evidence reads the inquiry's answers.
  pub live supposed = supposing(@inquiry.answers, @guesses)

  // What the inquiry's cost is a count of.
  pub live cost_label = if @inquiry.hints == 0 { "asked" } else { "asked or hinted" }

  pub fn play(move: Move) -> Outcome {
    shown = Shown { answers: @inquiry.answers, hint_price: @hint_price }
    par = @queue.par
    change((file, newest) => {
      outcome = try_move(edit newest, move, shown)
      if outcome == :made { record(edit file, move, newest, par) }
      outcome
    })
  }

  // Once the case is closed, the sketch has been scored and stays as it is.
  pub fn redraw(stroke: Stroke) {
    change((file, newest) => {
      if newest.accusation is none {
        file.sketch = redrawn(sketch_in(file, newest.size()), stroke)
      }
    })
  }

  pub fn pencil(stroke: PencilStroke) {
    change((file, newest) => apply_pencil(edit file, newest, stroke))
  }

  pub fn start_over() {
    change((file, newest) => {
      if newest.accusation is not none { file = CaseFile { best_stars: file.best_stars } }
    })
  }

  // Gives `apply` the newest file, and the inquiry that its moves make. A change to the save has to
  // be pure, so any live value that it needs is first given a name, here or in the caller.
  fn change<R: Owned>(apply: pure fn(edit CaseFile, edit Inquiry) -> R) -> R {
    this_case = @dealt
    change_file(case_id, file => {
      var newest = this_case.inquiry_after(file.moves)
      apply(edit file, edit newest)
    })
  }
}

// Saves a move that has just been made in `inquiry`, and the stars if it closed the case.
fn record(edit file: CaseFile, move: Move, inquiry: Inquiry, par: Int) {
  file.moves.push(move)
  if move is :accuse(_) {
    stars = score_of(inquiry, sketch_in(file, inquiry.size()), par).stars()
    file.best_stars = max(stars, file.best_stars else 0)
  }
}

fn sketch_in(file: CaseFile, count: Int) -> Timeline {
  match file.sketch {
    some(saved) if is_sketch_for(saved, count) => saved
    else => first_sketch(count)
  }
}
