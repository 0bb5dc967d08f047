fn fragment(id: Int, first: Int, readings: [Int]) -> Fragment {
  Fragment { context: [:number(id)], first, samples: readings.map(reading => [:number(reading)]) }
}

test "packets may come late, twice, or between another report's" {
  var inbox = Inbox.new()
  for each in [
    fragment(7, 2, [30]),
    fragment(8, 0, []),
    fragment(7, 0, [10]),
    fragment(7, 2, [30]),
  ] {
    expect inbox.add(each)
  }

  expect inbox.reports.keys() == [[:number(7)], [:number(8)]]
  expect inbox.reports.values().map(arrived => arrived.keys().sorted()) == [[0, 2], []]
}

test "a packet that disagrees with an earlier one adds nothing" {
  var inbox = Inbox.new()
  expect inbox.add(fragment(7, 1, [20]))
  expect not inbox.add(fragment(7, 0, [10, 21]))
  expect inbox.reports.values()[0].keys() == [1]
}
