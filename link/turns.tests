import ../tests/helpers { at }

test "the line keeps its order when its places run out" {
  var turns = Turns.new(), served = List<u32>()
  turns.insert(at(1), -1, :unmarked)
  turns.insert(at(2), -70, :event)
  turns.insert(at(3), Int.min_value(), :unmarked)
  turns.join(at(4), :unmarked)
  turns.join(at(5), :event)
  while turns.first() is some(id) {
    served.push(id.minute)
    turns.leave(id)
  }

  expect served == [2, 5, 1, 3, 4]
}
