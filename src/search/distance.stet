// The length of a chain of moves.

// A cheaper chain is shorter, and the number of moves only settles a tie.
pub data Distance { cost: Size = 0, moves: Size = 0 }

pub Distance is Ordered

pub fn Distance.after_move(self, cost: Int) -> Distance {
  Distance { cost: @cost + cost, moves: @moves + 1 }
}

// How much the cost has grown, and then the number of moves, which may have fallen.
pub fn Distance.growth_since(self, earlier: Distance) -> (Int, Int) {
  (@cost - earlier.cost, @moves - earlier.moves)
}
