// Reads back the file "saved", for the tests that run with `--save saved`.
import server/scenarios
import ../orders { OrderFile, PieceState }

pub fn saved_order() -> OrderFile {
  orders.parse(scenarios.read_file("saved") else panic("nothing was saved")).given
}

// The cloth that's used on the first roll, the number of sections, and each piece's state.
pub fn saved_progress() -> (Int, Int, List<PieceState>) {
  order = saved_order()
  (order.rolls[0].used, order.sections, order.pieces.map(piece => piece.state))
}
