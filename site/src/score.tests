import ./helpers { pairs_among, two_chains }
import ./inquiry { Move }
import ./mystery { Mystery }
import ./sketch { first_sketch }

fn closed_after(take moves: List<Move>) -> Inquiry {
  Inquiry.resume(Mystery.of(two_chains) else panic("it's fair"), moves + [:accuse(0)])
}

test "par counts questions and hints, and the sketch has to fit every answer" {
  twelve = (pairs_among([0, 1, 2, 3]) + pairs_among([0, 4, 5, 6])).map(pair => Move.ask(pair))
  expect score_of(closed_after(twelve), two_chains, 12).stars() == 3
  expect score_of(closed_after(twelve + [:take_hint]), two_chains, 12)
    == Score { is_proved: true, sketch_fits: true }
  expect score_of(closed_after(twelve), first_sketch(7), 12)
    == Score { is_proved: true, is_thrifty: true }
}

expect score_of(closed_after([]), two_chains, 12).stars() == 0
