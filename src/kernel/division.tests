// Task 0 was promised three of the eight ways.
fn divide(sizes: [WayCount], class_of: [Size]) -> Division? {
  Division.of(Terms.new(8, 3, [3, 0, 0, 0]), sizes, class_of)
}

test "classes are laid side by side, from the lowest way" {
  division = divide([1, 3, 4], [1, 2, 0, 2]) else panic("refused")
  expect division.masks == [0b0000_0001, 0b0000_1110, 0b1111_0000]
  expect division.mask_of(0) == 0b0000_1110
  expect division.members() == [[2], [0], [1, 3]]
}

test "the sizes have to add up to the cache" {
  expect divide([3, 4], [0, 1, 1, 1]) is none
  expect divide([3, 6], [0, 1, 1, 1]) is none
}

test "every task needs a class that the hardware has" {
  expect divide([3, 5], [0, 1, 1]) is none
  expect divide([3, 5], [0, 1, 1, 2]) is none
  expect divide([3, 1, 1, 3], [0, 1, 2, 3]) is none
}

test "every class needs a task" { expect divide([3, 1, 4], [0, 2, 2, 2]) is none }

test "a promised task can't be squeezed or given a neighbor" {
  expect divide([2, 6], [0, 1, 1, 1]) is none
  expect divide([7, 1], [0, 0, 1, 1]) is none
}

test "a way moves if any task gains or loses it" {
  before = divide([3, 2, 3], [0, 1, 2, 2]) else panic("refused")
  shifted = divide([4, 2, 2], [0, 1, 2, 2]) else panic("refused")
  regrouped = divide([3, 2, 3], [0, 1, 1, 2]) else panic("refused")
  expect before.moved_ways(before) == 0
  expect before.moved_ways(shifted) == 0b0010_1000
  expect before.moved_ways(regrouped) == 0b1111_1000
}
