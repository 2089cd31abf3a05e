// One side of a load chart: its boom lengths, or its radii.
import ./units { ExactLength, Length }

// The lengths that have entries are called marks.
pub type Axis { pub readonly marks: List<Length> = [] }
  claim every i in 0..@marks.size {
    every j in 0..i { @marks[j].exact() < @marks[i].exact() }
  }

pub spec fn is_increasing(lengths: [Length]) -> Bool {
  every i in 1..lengths.size { lengths[i - 1].exact() < lengths[i].exact() }
}

// The indexes of the marks on either side of a length. They're equal if it's exactly on a mark.
pub data Bracket { low: Size, high: Size, position: Position }

// How far a length is from the low mark to the high one, as the exact fraction offset / span.
pub data Position { offset: ExactLength = 0, span: ExactLength = 1 } where offset < span

pub fn Axis.new() -> Axis { Axis {} }

// Adds a mark at the end. Returns false if it isn't longer than the last.
pub fn Axis.add(edit self, mark: Length) -> Bool {
  claim result == every earlier in old @marks { earlier.exact() < mark.exact() }
  claim @marks == if result { old @marks + [mark] } else { old @marks }

  if @marks.last() is some(last) and mark.exact() <= last.exact() { return false }
  @marks.push(mark)
  true
}

// A length is outside if all the marks are on one side of it.
pub spec fn Axis.is_outside(self, length: Length) -> Bool {
  (every mark in @marks { mark.exact() < length.exact() })
    or (every mark in @marks { mark.exact() > length.exact() })
}

// A mark is a length's neighbor if no other mark is between them, or right on the length.
pub spec fn Axis.is_neighbor(self, index: Int, length: Length) -> Bool {
  0 <= index < @marks.size and every other in @marks {
    not (@marks[index].exact() < other.exact() <= length.exact())
      and not (length.exact() <= other.exact() < @marks[index].exact())
  }
}

// Finds a length's neighbors, or returns none if it's outside.
internal fn Axis.bracket(self, length: Length) -> Bracket? {
  claim (result is none) == @is_outside(length)
  claim if result is some(found) {
    every index: Int {
      @is_neighbor(index, length) == (index == found.low or index == found.high)
    }
  }

  claim if result is some(found) {
    start = @marks[found.low].exact()
    found.position.offset == length.exact() - start
      and (found.low == found.high or found.position.span == @marks[found.high].exact() - start)
  }

  high = @marks.partition_point(mark => mark.exact() < length.exact())
  if high == @marks.size { return none }
  if @marks[high].exact() == length.exact() {
    return Bracket { low: high, high, position: Position {} }
  }

  if high == 0 { return none }

  start = @marks[high - 1].exact()
  position = Position { offset: length.exact() - start, span: @marks[high].exact() - start }
  Bracket { low: high - 1, high, position }
}
