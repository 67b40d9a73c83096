// Blanks' numbers, and arithmetic on ranges of them.
pub type Blank = Int where 0 <= it <= 999_999_999_999_999

pub data Range { first: Blank, last: Blank } where first <= last, "the first is above the last"

pub fn Range.has(self, blank: Int) -> Bool { @first <= blank <= @last }

pub spec fn is_disjoint(ranges: [Range]) -> Bool {
  every i, one in ranges {
    every j, other in ranges { i == j or one.last < other.first or other.last < one.first }
  }
}

// Returns what's left of `stock` once the numbers in `gone` are taken out.
pub fn without(stock: [Range], gone: Range) -> List<Range> {
  proved require is_disjoint(stock)
  claim is_disjoint(result)
  claim every blank: Blank {
    result.any(range => range.has(blank))
      == (stock.any(range => range.has(blank)) and not gone.has(blank))
  }

  var left = List<Range>()
  for at, range in stock {
    invariant every part in left {
      any done in stock[..at] { done.first <= part.first and part.last <= done.last }
    }

    if range.first < gone.first {
      left.push(Range { first: range.first, last: min(range.last, gone.first - 1) })
    }

    if gone.last < range.last {
      left.push(Range { first: max(range.first, gone.last + 1), last: range.last })
    }
  }

  left
}

// Returns the first number that isn't in `stock`, counting up from `from`.
pub fn next_gap(stock: [Range], from: Blank) -> Int {
  claim from <= result and not stock.any(range => range.has(result))
  claim every blank: Blank {
    if from <= blank < result { stock.any(range => range.has(blank)) }
  }

  var next: Int = from
  while stock.first_where(range => range.has(next)) is some(range) { next = range.last + 1 }
  next
}

pub spec fn is_ascending(blanks: [Blank]) -> Bool {
  every i, one in blanks {
    every j, other in blanks { i >= j or one < other }
  }
}

pub fn within(ascending: [Blank], range: Range) -> [Blank] {
  proved require is_ascending(ascending)
  claim is_ascending(result)
  claim every blank: Blank {
    result.has(blank) == (ascending.has(blank) and range.has(blank))
  }

  rest = ascending[ascending.partition_point(blank => blank < range.first)..]
  rest[..rest.partition_point(blank => blank <= range.last)]
}
