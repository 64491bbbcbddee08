// Builds up an order from demands that may clash. An earlier demand always outranks a later one.

// Which items have to be above which. Items count from 0.
pub type Precedence {
  pub readonly size: Size,
  // Each item's row says which others are above it.
  rows: List<List<Bool>>,
}

pub fn Precedence.new(size: Size) -> Precedence {
  Precedence { size, rows: List.filled(size, List.filled(size, false)) }
}

pub fn Precedence.is_above(self, upper: Size, lower: Size) -> Bool { @rows[lower][upper] }

// Puts one item above another, with all that follows from that, unless it has to be below.
pub fn Precedence.put(edit self, upper: Size, lower: Size) {
  require upper < @size and lower < @size

  if upper == lower or @is_above(upper, lower) or @is_above(lower, upper) { return }
  var raised = copy @rows[upper]
  raised[upper] = true
  for item, edit row in @rows {
    if (item == lower or row[lower]) and not row[upper] {
      for other, is_raised in raised {
        if is_raised { row[other] = true }
      }
    }
  }
}

// Keeps as much of a wished-for order as it can. Each item is tried with its nearest neighbor first.
pub fn Precedence.follow(edit self, wish: [Size]) {
  require wish.all(item => item < @size)

  for lower in 0..wish.size {
    for upper in reverse 0..lower { @put(wish[upper], wish[lower]) }
  }
}

// The items from top to bottom.
pub fn Precedence.listed(self) -> List<Size> {
  depths = @rows.map(row => row.count(it => it))
  var items: List<Size> = List.filled_by(@size, item => item)
  items.sort_by(item => depths[item])
  items
}
