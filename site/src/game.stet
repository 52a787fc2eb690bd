// The state of the case that's open. All of it is worked out from the case's id and its saved file.
// That file may hold changes from another tab that this one hasn't heard of, so each change is made
// to the file as `change_file` finds it, and never to this tab's copy.
import ./answers { Pair }
import ./cases { CaseId }
import ./cast { cast_for }
import ./cold_files { recipe_for }
import ./dealer { deal }
import ./hint_price { price_of_hint }
import ./inquiry { Inquiry, Move }
import ./missed_saves { Outcome, Shown, try_move }
import ./mystery { Mystery }
import ./pencil { PencilStroke, apply_pencil, guesses_in, supposing }
import ./score { score_of }
import ./shelf { CaseFile, change_file, file_of }
import ./sketch { Stroke, first_sketch, is_sketch_for, redrawn }
import ./timeline { Timeline }

pub helper game(case_id: CaseId) {
  live file = file_of(case_id)
  live moves = @file.moves

  // Views get this from the inquiry's solution, and so only once the case is closed.
  live mystery = deal(case_id)
  live gaps = recipe_for(case_id)?.gaps

  pub live id = case_id
  pub live queue = case_id.queue
  pub live cast = cast_for(case_id)
  pub live inquiry = Inquiry.resume(@mystery, @moves, gaps: @gaps)
  pub live hint_price = price_of_hint(@inquiry)

  pub live sketch = sketch_in(@file, @queue.people)
  pub live score = score_of(@inquiry, @sketch, @queue.par)

  // The pairs that a cold case still has no answer for. An ordinary case doesn't list its own.
  pub live missing: List<Pair> = if case_id.is_cold {
    @inquiry.answers.missing(@queue.people)
  } else {
    []
  }

  pub live guesses = guesses_in(@file, @inquiry)

  // This is for the player to think with. Whatever counts as evidence reads the inquiry's answers.
  pub live supposed = supposing(@inquiry.answers, @guesses)

  // What the inquiry's cost is a count of.
  pub live cost_label = if @inquiry.hints == 0 { "asked" } else { "asked or hinted" }

  pub fn play(move: Move) -> Outcome {
    (dealt, lacking, par) = (@mystery, @gaps, @queue.par)
    shown = Shown { answers: @inquiry.answers, hint_price: @hint_price }
    change_file(case_id, file => {
      var newest = Inquiry.resume(dealt, file.moves, gaps: lacking)
      outcome = try_move(edit newest, move, shown)
      if outcome != :made { return outcome }
      file.moves.push(move)
      if move is :accuse(_) {
        stars = score_of(newest, sketch_in(file, dealt.size()), par).stars()
        file.best_stars = max(stars, file.best_stars else 0)
      }

      outcome
    })
  }

  // Once the case is closed, the sketch has been scored and stays as it is.
  pub fn redraw(stroke: Stroke) {
    dealt = @mystery
    change_file(case_id, file => {
      if not is_closed(file, dealt) { file.sketch = redrawn(sketch_in(file, dealt.size()), stroke) }
    })
  }

  pub fn pencil(stroke: PencilStroke) {
    (dealt, lacking) = (@mystery, @gaps)
    change_file(case_id, file => {
      apply_pencil(edit file, Inquiry.resume(dealt, file.moves, gaps: lacking), stroke)
    })
  }

  pub fn start_over() {
    dealt = @mystery
    change_file(case_id, file => {
      if is_closed(file, dealt) {
        file = CaseFile { guesses: Map(), best_stars: file.best_stars }
      }
    })
  }
}

// The first accusation closes a case, whatever was on file.
fn is_closed(file: CaseFile, mystery: Mystery) -> Bool {
  Inquiry.resume(mystery, file.moves).accusation is not none
}

fn sketch_in(file: CaseFile, count: Int) -> Timeline {
  match file.sketch {
    some(saved) if is_sketch_for(saved, count) => saved
    else => first_sketch(count)
  }
}
