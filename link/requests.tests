import ../tests/helpers { at }

test "the line keeps its order when its places run out" {
  var requests = Requests.new(), served = List<u32>()
  spans: List<Span> = [Span { from: 0, to: 9 }]
  requests.insert(at(1), Request { place: -1, spans }, :unmarked)
  requests.insert(at(2), Request { place: -70, spans }, :event)
  requests.insert(at(3), Request { place: Int.min_value(), spans }, :unmarked)
  requests.put(at(4), spans, :unmarked)
  requests.put(at(5), spans, :event)
  while requests.first() is some((id, span)) {
    expect span == spans[0]
    served.push(id.minute)
    requests.put(id, [], none)
  }

  expect served == [2, 5, 1, 3, 4]
}
