part of pieces

pub proof fn pieces_are_in_order(all: [Piece]) {
  require tile(all, end_of(all, all.size))
  claim every j in 0..all.size {
    every i in 0..j { all[i].end <= all[j].start }
  }
}
