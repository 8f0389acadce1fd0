// Bounds a length over all the depths that two taps could have had.
//
// A Tape's answers loosen as its taps' depths spread. So the depths that give the worst answer are
// cut in half, until that answer is for exact depths or the cuts are used up. Stopping early leaves
// the bound a little wider, and never wrong.

import ./frame { Depths, Frame }
import ./tape { Tape }

// The time that a call takes goes by this.
const cut_limit = 256

pub data Taps { frame: Frame, first: Depths, second: Depths, reach: Int }

// Some of the depths that the taps could have had, and the bound for those.
data Part { first: Depths, second: Depths, bound: F64 }

// `bound_for` returns a number that no line of a Tape goes over. This returns one for all lines.
pub fn Taps.upper_bound(self, bound_for: pure fn(Tape) -> F64) -> F64 {
  claim any first: Depths, second: Depths { identical(result, bound_for(@tape(first, second))) }
  claim every a: u16, b: u16 {
    if @first.has(a) and @second.has(b) {
      any first: Depths, second: Depths {
        first.has(a) and second.has(b) and not (bound_for(@tape(first, second)) > result)
      }
    }
  }

  var parts: List<Part> = [@part(@first, @second, bound_for)]
  for _ in 0..cut_limit {
    invariant not parts.is_empty()
    invariant every part in parts {
      identical(part.bound, bound_for(@tape(part.first, part.second)))
    }

    invariant every a: u16, b: u16 {
      if @first.has(a) and @second.has(b) {
        any part in parts { part.first.has(a) and part.second.has(b) }
      }
    }

    at = worst_of(parts)
    Part { first, second, .. } = parts[at]
    if first.spread() > second.spread() {
      parts[at] = @part(first.near_half(), second, bound_for)
      parts.push(@part(first.far_half(), second, bound_for))
    } else if second.spread() > 0 {
      parts[at] = @part(first, second.near_half(), bound_for)
      parts.push(@part(first, second.far_half(), bound_for))
    } else {
      break
    }
  }

  parts[worst_of(parts)].bound
}

pub fn Taps.lower_bound(self, bound_for: pure fn(Tape) -> F64) -> F64 {
  claim any first: Depths, second: Depths { identical(result, bound_for(@tape(first, second))) }
  claim every a: u16, b: u16 {
    if @first.has(a) and @second.has(b) {
      any first: Depths, second: Depths {
        first.has(a) and second.has(b) and not (bound_for(@tape(first, second)) < result)
      }
    }
  }

  -@upper_bound(tape => -bound_for(tape))
}

fn Taps.part(self, first: Depths, second: Depths, bound_for: pure fn(Tape) -> F64) -> Part {
  Part { first, second, bound: bound_for(@tape(first, second)) }
}

pub fn Taps.tape(self, first: Depths, second: Depths) -> Tape {
  Tape.new(@frame, first, second, @reach)
}

fn worst_of(parts: [Part]) -> Int {
  require not parts.is_empty()
  claim 0 <= result < parts.size and every part in parts { not (part.bound > parts[result].bound) }

  var worst = 0
  for i, part in parts {
    if part.bound > parts[worst].bound { worst = i }
  }

  worst
}
