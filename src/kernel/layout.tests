import ./demand { Demand }
import ./samples { looping, streaming }

fn each_alone(demands: [Demand]) -> List<Group> {
  List.filled_by(demands.size, task => Group([task], demands))
}

fn in_task_order(terms: Terms, sizes: [WayCount]) -> Division {
  Division.of(terms, sizes, List.filled_by(sizes.size, task => task)) else panic("refused")
}

test "a promise is given before any gain is weighed" {
  groups = each_alone([streaming(50), looping(900, fits_in: 3)])
  expect lay_out(Terms.new(8, 2, [6, 0]), groups, none).masks == [0b0011_1111, 0b1100_0000]
}

test "a division that still suits is laid out as it was, whatever the order of the groups" {
  terms = Terms.new(8, 3, [0, 0, 0])
  current = in_task_order(terms, [1, 5, 2])
  groups = each_alone([streaming(50), looping(900, fits_in: 4), streaming(70)])
  expect lay_out(terms, groups.reversed(), current) == current
}

test "the classes are reordered if that moves fewer ways" {
  terms = Terms.new(12, 3, [0, 0, 0])
  current = in_task_order(terms, [1, 5, 6])
  groups = each_alone([looping(900, fits_in: 6), looping(900, fits_in: 5), streaming(70)])
  next = lay_out(terms, groups, current)
  expect [0, 1, 2].map(task => next.mask_of(task).count_ones()) == [6, 5, 1]
  expect current.moved_ways(in_task_order(terms, [6, 5, 1])).count_ones() == 10
  expect current.moved_ways(next).count_ones() == 7
}

test "only a group that's a class already holds any ways" {
  current =
    Division.of(Terms.new(8, 3, [0, 0, 0, 0]), [2, 5, 1], [0, 1, 1, 2]) else panic("refused")
  demands = List.filled(4, streaming(9))
  groups = [Group([0], demands), Group([1], demands), Group([2, 3], demands)]
  expect held_masks(groups, current) == [0b11, 0, 0]
}
