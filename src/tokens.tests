fn meanings(line: Str) -> List<Meaning> { split(line).map(token => token.meaning) }

fn texts(line: Str) -> Text { split(line).map(token => token.text).join("|") }

test "paths, hashes and names stay whole" {
  expect texts("⠋ [ok] src/error.c, quick-error 3fa9c: größe...")
    == "ok|src/error.c|quick-error|3fa9c|größe"
  expect meanings("3fa9c x12") == [:word, :word]
  expect texts("part-1%20b") == "part-1|20b"
}

test "numbers, percentages, sizes and times are each read as what they are" {
  expect meanings("1,234 1.2.3 10.0.0.1:80") == [:number(1234.0), :number(none), :number(none)]
  expect meanings("4.5% 7 % 3MB 2 KiB")
    == [:percent(4.5), :percent(7.0), :amount(3.0, 1e6), :amount(2.0, 1e3)]
  expect meanings("0:01:02 1m30s 3.2s 5 ms 1.5 MB/s 9.9it/s") == List.filled(6, Meaning.timing)
  expect texts("5 modules") == "5|modules"
}

test "a slash or an \"of\" is noted on the figure after it" {
  line = each("3/10", "3 / 10", "3 of 10", "3MB/10MB", "3 MiB/10 MiB")
  expect split(line).map(token => token.follows_slash) == [false, true]
}

test "a bar and a mark mean something, and one cell of a bar may be a spinner" {
  expect texts("✔ [===>  ] █ #") == "✔|==="
}

test "any text can be split" (line: Text) {
  expect split(line).all(token => line.contains(token.text) and not token.text.is_empty())
}
