test "events go first, each kind from the highest place down, and an unmark puts one back" {
  var line = Line<Int>.new(), served = List<Int>()
  for place in [3, 1, 4, 2] {
    line.add(place, 10 * place, if place < 3 { :event } else { none })
  }

  line.mark(3, :event)
  line.mark(2, each(none, some(:unmarked)))
  while line.first_place() is some(place) {
    expect line.first() == 10 * place
    expect line.remove(place) == (10 * place, if place is 1 | 3 { :event } else { :unmarked })
    served.push(place)
  }

  expect served == [3, 1, 4, 2]
}
