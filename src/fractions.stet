// The shares in which the server's memory is given out.

pub data Fraction { parts: Int, out_of: Int }

pub fn Fraction.new(parts: Int, out_of: Int) -> Fraction { Fraction { parts, out_of } }

// This divides first, since a memory that has no limit counts as the largest Int.
pub fn Fraction.of(self, whole: Int) -> Int { whole / @out_of * @parts }
