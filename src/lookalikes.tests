fn is_found(a: Str, b: Str) -> Bool { shapes_like(shape_of(a)).has(shape_of(b)) }

test "names that differ by separators, lookalikes or a swap are linked both ways" {
  (a, b) = each(
    ("react", "react"),
    ("left-pad", "leftpad"),
    ("left-pad", "l.e_f--tpad"),
    ("Django", "django"),
    ("lodash", "l0dash"),
    ("lodash", "1oda5h"),
    ("lodash", "Iodash"),
    ("moment", "rnornent"),
    ("webpack", "vvebpack"),
    ("react", "raect"),
    ("react", "erac-t"),
    ("stream", "strema"),
    ("yarn", "yanr"),
    ("yarn", "yran"),
    ("wm", "mw"),
    ("my-lodash", "rny_1odahs"),
  )

  expect is_found(a, b) and is_found(b, a)
}

test "other differences keep names apart" {
  (a, b) = each(
    ("react", "preact"),
    ("react", "reacts"),
    ("react", "reast"),
    ("react", "reeact"),
    ("react", "rcaet"),
    ("react", "eratc"),
    ("bac", "acb"),
    ("lib2", "lib3"),
    ("a", "b"),
  )

  expect not is_found(a, b) and not is_found(b, a)
}

table Piece | text: Str {
  a         | "a"
  r         | "r"
  n         | "n"
  m         | "m"
  v         | "v"
  w         | "W"
  one       | "1"
  dash      | "-"
}

fn spelled(pieces: [Piece]) -> Text { pieces.map(piece => piece.text).join("") }

test "swapping any two neighbors in a name makes a lookalike" (
  start: [Piece],
  x: Piece,
  y: Piece,
  end: [Piece],
) {
  (before, after) = (spelled(start), spelled(end))
  expect is_found("{before}{x.text}{y.text}{after}", "{before}{y.text}{x.text}{after}")
}
