fn entry(text: Str) -> Entry { Entry { at: 0s, kind: :ordinary, text } }

test "entries wait behind a hold until it's confirmed or withdrawn" {
  var journal = Journal.new()
  journal.add(entry("a"))
  journal.hold(entry("b"), 1)
  journal.hold(entry("c"), 2)
  journal.add(entry("d"))
  expect journal.take_ready() == [entry("a")]

  journal.confirm(2)
  expect journal.take_ready() == []

  journal.withdraw(1)
  expect journal.take_ready() == [entry("c"), entry("d")]
  expect journal.take_ready() == []
}
