import ./packet { Span }

data Piece { from: u8 where it < 24, size: u8 where 1 <= it <= 8, is_foreign: Bool }

test "an assembly agrees with a plain list of the bytes that arrived" (
  pieces: List<Piece>,
  end: u8,
) {
  var assembly = Assembly.new(), model = List<u8?>.filled(256, none)
  for piece in pieces {
    from = Int(piece.from)
    bytes = List.filled_by(piece.size, i => u8(from + i + 100 * Int(piece.is_foreign)))
    agrees = every i, byte in bytes { (model[from + i] else byte) == byte }
    expect assembly.add(from, bytes) == agrees
    if agrees {
      for i, byte in bytes { model[from + i] = byte }
    }

    first_gap = model.find_where(byte => byte is none) else model.size
    expect assembly.prefix() == model[..first_gap].filter_map(byte => byte)

    var gaps = List<Span>()
    for at, byte in model[..end] {
      if byte is not none { continue }
      if edit gaps.last() is some(gap) and gap.to == at {
        gap.to = at + 1
      } else {
        gaps.push(Span { from: at, to: at + 1 })
      }
    }

    expect assembly.gaps(end) == gaps
  }
}

test "one piece can bridge several runs" {
  var assembly = Assembly.new()
  for at in [6, 2, 4] { expect assembly.add(at, [u8(at)]) }
  expect assembly.add(0, [0, 1, 2, 3, 4, 5])
  expect assembly.prefix() == [0, 1, 2, 3, 4, 5, 6]
}
