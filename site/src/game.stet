// The state of the case that's open.
import ./cases { CaseId }
import ./cast { cast_for }
import ./dealer { deal }
import ./inquiry { Inquiry, Move }

pub helper game(id: CaseId) {
  var moves: List<Move> = []

  pub live queue = id.queue
  pub live mystery = deal(id)
  pub live cast = cast_for(id)
  pub live inquiry = Inquiry.resume(@mystery, @moves)

  // Returns false if the rules don't allow the move.
  pub fn play(move: Move) -> Bool {
    var trial = copy @inquiry
    if not trial.play(move) { return false }
    @moves.push(move)
    true
  }
}
