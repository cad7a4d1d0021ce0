test "warming takes any number of pieces, of any length" {
  (piece_count, length) = each((0, 0), (1, 300), (warm_limit - 1, 2), (warm_limit, 1), (300, 1))
  var arena = Arena.new(32 * piece_count * length), row = List<Piece>()
  for at in 0..piece_count * length {
    block = try arena.allocate(headers.header_size)
    single = Piece.new(Stamp(1), block, 32)
    if at % length == 0 { row.push(single) } else { row[at / length].prepend(edit arena, single) }
  }

  warm(row, arena)
  release_all(row, edit arena)
  expect arena.used_bytes == 0
}
