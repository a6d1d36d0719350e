type Few = u32 where it < 6

test "a strip gets its own pieces, in the order that they came" (strips: List<Few>) {
  cuts = List.filled_by(strips.size, i => Cut {
    strip: strips[i] + 3,
    piece: Piece { slot: u16.wrap(i), first_step: 0, steps: 1, stretch: 0 },
  })

  filing = Filing.new(cuts)
  for strip in 0..12 {
    expect filing.pieces_in(strip) == cuts.filter(cut => cut.strip == strip).map(cut => cut.piece)
  }
}
