import ./terms { Reference }

// Each character is a piece: "x" is a reference, "<" and ">" surround a footnote, and "v" is a
// verbatim ")". Returns whether each reference is enclosed.
fn enclosed_references(sketch: Str) -> List<Bool> {
  pieces: List<Piece> = sketch.char_list().map(c => match c {
    'x' => Piece.reference(Reference { key: "x" })
    '<' => Piece.begin(:footnote)
    '>' => Piece.end(:footnote)
    'v' => Piece.verbatim(")")
    else => Piece.text("{c}")
  })

  var found = List<Bool>()
  for at, is_enclosed in find_enclosed(pieces) {
    if pieces[at] is :reference(_) { found.push(is_enclosed) }
  }

  found
}

test enclosed_references {
  "x(x)x"   => [false, true, false]
  "((x)x)x" => [true, true, false]
  "(x"      => [false]
  ")x(x)"   => [false, true]
  "(x(x)"   => [false, true]
  "(<x>)"   => [true]
  "(<)>x)"  => [true]
  "<(>x)"   => [false]
  "(vx)"    => [true]
}
