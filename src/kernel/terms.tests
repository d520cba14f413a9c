// A layout is a class for each task. Each class needs a way, or its task's minimum.
fn can_be_kept(ways: Int, classes: Int, promises: [Promise]) -> Bool {
  for layout in 0..classes.pow(promises.size) {
    var members = List.filled(classes, List<Promise>())
    for task, promise in promises { members[layout / classes.pow(task) % classes].push(promise) }
    members.retain(class => not class.is_empty())
    is_private = members.all(class => class.size == 1 or class.sum() == 0)
    if is_private and members.sum(class => max(class.sum(), 1)) <= ways { return true }
  }

  false
}

test "promises are refused only if no layout would keep them" {
  for ways in 1..=5 {
    for classes in 1..=4 {
      for choice in 0..64 {
        all: List<Promise> = [choice % 4, choice / 4 % 4, choice / 16]
        for count in 1..=3 {
          is_admitted = (Terms.new(ways, classes, all[..count]).task_count() > 0) catch _ { false }
          expect is_admitted == can_be_kept(ways, classes, all[..count])
        }
      }
    }
  }
}
