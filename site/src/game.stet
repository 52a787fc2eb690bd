// The state of the case that's open.
import ./cases { CaseId }
import ./cast { cast_for }
import ./dealer { deal }
import ./inquiry { Inquiry, Move }
import ./score { score_of }
import ./sketch { first_sketch }
import ./timeline { Timeline }

pub helper game(id: CaseId) {
  var moves: List<Move> = []
  pub var sketch = first_sketch(id.queue.people)

  pub live queue = id.queue
  pub live mystery = deal(id)
  pub live cast = cast_for(id)
  pub live inquiry = Inquiry.resume(@mystery, @moves)

  pub live score = score_of(@inquiry, @sketch, id.queue.par)

  pub fn redraw(sketch: Timeline) { @sketch = sketch }

  // Returns false if the rules don't allow the move.
  pub fn play(move: Move) -> Bool {
    var trial = copy @inquiry
    if not trial.play(move) { return false }
    @moves.push(move)
    true
  }
}
