// Which names can be confused. Each name is reduced to a shape, which forgets separators and the
// differences between lookalike characters. Two shapes are alike if they're the same, or if
// swapping two neighboring letters turns one into the other.
//
// That isn't transitive: "abc" is like both "bac" and "acb", which aren't like each other.

pub type Shape = List<u8>

// "m" becomes "rn", and not the other way round, so that "yarn" keeps an "r" and an "n" to swap.
fn strokes(character: u8) -> Shape {
  match character.lower_ascii() {
    '-' | '_' | '.' => []
    '0' => ['o']
    '1' | 'i' => ['l']
    '5' => ['s']
    'm' => ['r', 'n']
    'w' => ['v', 'v']
    letter => [letter]
  }
}

pub fn shape_of(name: Str) -> Shape { name.bytes.flat_map(character => strokes(character)) }

pub spec fn are_confusable(a: Str, b: Str) -> Bool { are_alike(shape_of(a), shape_of(b)) }

pub spec fn are_alike(a: [u8], b: [u8]) -> Bool {
  a == b or any start in 0..a.size {
    any middle in start + 1..start + 3 {
      any end in middle + 1..middle + 3 {
        can_swap(a, start, middle, end) and b == swapped(a, start, middle, end)
      }
    }
  }
}

// Whether start..middle and middle..end are two neighboring letters.
spec fn can_swap(shape: [u8], start: Int, middle: Int, end: Int) -> Bool {
  0 <= start < middle < end <= shape.size
    and reads_as_one_letter(shape[start..middle])
    and reads_as_one_letter(shape[middle..end])
}

spec fn swapped(shape: [u8], start: Int, middle: Int, end: Int) -> [u8] {
  require 0 <= start < middle < end <= shape.size

  shape[..start] + shape[middle..end] + shape[start..middle] + shape[end..]
}

spec fn reads_as_one_letter(part: [u8]) -> Bool { part.size == 1 or part == "rn" or part == "vv" }

fn is_one_letter(part: [u8]) -> Bool {
  claim result == reads_as_one_letter(part)

  part is [_] | ['r', 'n'] | ['v', 'v']
}

// Lists every shape that's like this one, starting with itself. Some may come twice. Looking these
// up finds a name's lookalikes without comparing it with every other name.
pub fn shapes_like(shape: [u8]) -> List<Shape> {
  claim every other in result { are_alike(shape, other) }
  claim every other: Shape {
    if are_alike(shape, other) { result.has(other) }
  }

  var found: List<Shape> = [copy shape]
  for start in 0..shape.size {
    invariant found.has(shape) and every done in 0..start { has_swaps_at(found, shape, done) }

    add_swap(edit found, shape, start, start + 1, start + 2)
    add_swap(edit found, shape, start, start + 1, start + 3)
    add_swap(edit found, shape, start, start + 2, start + 3)
    add_swap(edit found, shape, start, start + 2, start + 4)
  }

  found
}

fn add_swap(edit found: List<Shape>, shape: [u8], start: Int, middle: Int, end: Int) {
  require 0 <= start < middle < end
  claim found
    == if can_swap(shape, start, middle, end) and swapped(shape, start, middle, end) != shape {
      old found + [swapped(shape, start, middle, end)]
    } else {
      old found
    }

  if end <= shape.size
      and is_one_letter(shape[start..middle])
      and is_one_letter(shape[middle..end]) {
    other = concat([shape[..start], shape[middle..end], shape[start..middle], shape[end..]])
    if other != shape { found.push(other) }  // In "www", every swap gives the same shape back.
  }
}

spec fn has_swaps_at(found: [Shape], shape: [u8], start: Int) -> Bool {
  every middle in start + 1..start + 3 {
    every end in middle + 1..middle + 3 {
      if can_swap(shape, start, middle, end) { found.has(swapped(shape, start, middle, end)) }
    }
  }
}

pub proof fn likeness_is_mutual(a: [u8], b: [u8]) { claim are_alike(a, b) == are_alike(b, a) }
