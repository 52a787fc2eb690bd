// The state of the case that's open. All of it is worked out from the case's id and its saved file.
import ./cases { CaseId }
import ./cast { cast_for }
import ./dealer { deal }
import ./inquiry { Inquiry, Move }
import ./score { score_of }
import ./shelf { CaseFile, change_file, file_of }
import ./sketch { first_sketch, is_sketch_for }
import ./timeline { Timeline }

pub helper game(case_id: CaseId) {
  live file = file_of(case_id)
  live moves = @file.moves

  // Views get this from the inquiry's solution, and so only once the case is closed.
  live mystery = deal(case_id)

  pub live id = case_id
  pub live queue = case_id.queue
  pub live cast = cast_for(case_id)
  pub live inquiry = Inquiry.resume(@mystery, @moves)

  pub live sketch = sketch_in(@file, @queue.people)
  pub live score = score_of(@inquiry, @sketch, @queue.par)

  // What the inquiry's cost is a count of.
  pub live cost_label = if @inquiry.hints == 0 { "asked" } else { "asked or hinted" }

  // Returns false if the rules don't allow the move.
  pub fn play(move: Move) -> Bool {
    var trial = copy @inquiry
    if not trial.play(move) { return false }
    (dealt, par) = (@mystery, @queue.par)
    change_file(case_id, file => {
      file.moves.push(move)
      if move is :accuse(_) {
        // The file may hold moves from another tab that this one hasn't heard of.
        closed = Inquiry.resume(dealt, file.moves)
        stars = score_of(closed, sketch_in(file, dealt.size()), par).stars()
        file.best_stars = max(stars, file.best_stars else 0)
      }
    })

    true
  }

  // Once another tab has closed the case, the sketch has been scored and stays as it is.
  pub fn redraw(sketch: Timeline) {
    dealt = @mystery
    change_file(case_id, file => {
      if Inquiry.resume(dealt, file.moves).accusation is none { file.sketch = copy sketch }
    })
  }

  pub fn start_over() {
    change_file(case_id, file => file = CaseFile { best_stars: file.best_stars })
  }
}

fn sketch_in(file: CaseFile, count: Int) -> Timeline {
  match file.sketch {
    some(saved) if is_sketch_for(saved, count) => saved
    else => first_sketch(count)
  }
}
