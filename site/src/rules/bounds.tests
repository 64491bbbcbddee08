fn chain() -> Bounds {
  var bounds = Bounds(3)
  expect bounds.add(Limit { from: 1, to: 2, most: -2 })
  expect bounds.add(Limit { from: 0, to: 1, most: 5 })
  bounds
}

test "limits add up along a chain, in one direction only" {
  expect chain().gaps[0][2] == 3
  expect chain().gaps[2][0] is none
}

test "a loop may add up to nothing, but not to less" {
  var bounds = chain()
  expect not bounds.add(Limit { from: 2, to: 0, most: -4 })
  expect bounds.add(Limit { from: 2, to: 0, most: -3 })
  expect bounds.gaps[1][0] == -5
}

test "settling keeps wishes that obey the limits, and brings the others forward" {
  expect chain().settle([0, 4, 1]) == [0, 4, 1]
  expect chain().settle([0, 9, 9]) == [0, 5, 3]
}
