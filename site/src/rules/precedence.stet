// Builds up an order from demands that may clash. An earlier demand always outranks a later one.

// Which items have to be above which. Items count from 0.
pub type Precedence {
  pub readonly size: Size,
  // Each item's row says which others are above it.
  rows: List<List<Bool>>,
}
  claim @rows.size == @size and every item, row in @rows { row.size == @size and not row[item] }
  claim every a in 0..@size {
    every b in 0..@size {
      every c in 0..@size {
        if @rows[b][a] and @rows[c][b] { @rows[c][a] }
      }
    }
  }

pub fn Precedence.new(size: Size) -> Precedence {
  claim result.size == size and every a in 0..size {
    every b in 0..size { not result.is_above(a, b) }
  }

  Precedence { size, rows: List.filled(size, List.filled(size, false)) }
}

pub fn Precedence.is_above(self, upper: Size, lower: Size) -> Bool { @rows[lower][upper] }

// Puts one item above another, with all that follows from that, unless it has to be below.
pub fn Precedence.put(edit self, upper: Size, lower: Size) {
  require upper < @size and lower < @size
  spec is_possible = upper != lower and not old @is_above(lower, upper)
  claim @size == old @size and every a in 0..@size {
    every b in 0..@size {
      follows = (a == upper or (old self).is_above(a, upper))
        and (b == lower or (old self).is_above(lower, b))
      @is_above(a, b) == ((old self).is_above(a, b) or (is_possible and follows))
    }
  }

  if upper == lower or @is_above(upper, lower) or @is_above(lower, upper) { return }
  var raised = copy @rows[upper]
  raised[upper] = true
  for item, edit row in @rows {
    invariant @rows.size == @size and every b in 0..@size {
      before = (old @rows)[b]
      @rows[b].size == @size and every a in 0..@size {
        @rows[b][a] == (before[a] or (b < item and raised[a] and (b == lower or before[lower])))
      }
    }

    if (item == lower or row[lower]) and not row[upper] {
      row = List.filled_by(row.size, other => row[other] or raised[other])
    }
  }
}

// Keeps as much of a wished-for order as it can. Each item is tried with its nearest neighbor
// first.
pub fn Precedence.follow(edit self, wish: [Size]) {
  require wish.all(item => item < @size)
  claim @keeps(old self)
  claim if (old self).permits(wish) { @grants(wish) }

  for lower in 0..wish.size {
    invariant @keeps(old self)
    invariant if (old self).permits(wish) { @permits(wish) and @grants(wish[..lower]) }

    for upper in reverse 0..lower {
      invariant @keeps(old self)
      invariant if (old self).permits(wish) {
        @permits(wish)
          and @grants(wish[..lower])
          and every done in upper + 1..lower { @is_above(wish[done], wish[lower]) }
      }

      @put(wish[upper], wish[lower])
    }
  }
}

// The items from top to bottom.
pub fn Precedence.listed(self) -> List<Size> {
  claim is_permutation(result, List.filled_by(@size, item => Size(item)))
  claim @permits(result)

  depths = @rows.map(row => row.count(it => it))
  var items: List<Size> = List.filled_by(@size, item => item)
  prove every a in 0..@size {
    every b in 0..@size { depths[a] < depths[b] or not @is_above(a, b) }
  } by {
    if @is_above(a, b) { has_more(@rows[b], @rows[a], a) }
  }

  items.sort_by(item => depths[item])
  items
}

pub spec fn Precedence.keeps(self, before: Precedence) -> Bool {
  @size == before.size and every a in 0..@size {
    every b in 0..@size { @is_above(a, b) or not before.is_above(a, b) }
  }
}

// No item is there twice, or comes after one that it has to be above.
pub spec fn Precedence.permits(self, order: [Size]) -> Bool {
  order.all(item => item < @size) and every later in 0..order.size {
    every earlier in 0..later {
      order[earlier] != order[later] and not @is_above(order[later], order[earlier])
    }
  }
}

pub spec fn Precedence.grants(self, order: [Size]) -> Bool {
  order.all(item => item < @size) and every later in 0..order.size {
    every earlier in 0..later { @is_above(order[earlier], order[later]) }
  }
}

proof fn has_more(row: [Bool], other: [Bool], extra: Int) {
  require row.size == other.size and every i in 0..row.size { row[i] or not other[i] }
  claim row.count(it => it) >= other.count(it => it)
  claim if 0 <= extra < row.size and row[extra] and not other[extra] {
    row.count(it => it) > other.count(it => it)
  }

  if row.size > 0 { has_more(row[1..], other[1..], extra - 1) }
}
