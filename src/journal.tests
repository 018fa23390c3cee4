fn entry(text: Str) -> Entry { Entry { at: 0s, kind: :ordinary, text } }

test "entries wait behind a hold until it's confirmed or withdrawn" {
  var journal = Journal.new()
  journal.add(entry("a"))
  first = journal.hold(entry("b"), 0s)
  second = journal.hold(entry("c"), 0s)
  journal.add(entry("d"))
  expect journal.take_ready() == [entry("a")]

  journal.confirm(second)
  expect journal.take_ready() == []

  journal.withdraw(first)
  expect journal.take_ready() == [entry("c"), entry("d")]
  expect journal.take_ready() == []
}
