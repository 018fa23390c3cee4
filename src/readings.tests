fn percent(line: Str) -> Int? { read(line).progress?.percent }

test "a reading has a line's gist, name, words and head" {
  reading = read("⠋ worker 2 [==>  ] 45% a.c 3s")
  expect reading.gist == "worker 2 == 45% a.c 3s "
  expect (reading.name, reading.words) == ("worker 2 a.c ", "worker a.c ")
  expect (reading.head, reading.head_words) == ("worker 2 ", "worker ")
}

test "progress is a percentage, or else a count" {
  expect percent("[1/4] fetch 99.9%") == 99
  expect percent("[1/4] fetch") == 25
  expect percent("file 3 of 3") == 100
  expect percent("1.5/3.0 MB") == 50
  expect percent("500kB/2MB 1MB/s") == 25
  expect percent(each("cpu 250%", "5/3", "0/0", "on 1/6/2027", "9".repeat(400) + "%", "")) is none
}

const spinners = `|/-\⠋⠙⣾◐◓←↖▁▃█▖▘.oO@*+v<^>🌑🕐✶·`

test "no spinner character changes what a line says" {
  line = each("S Working", "Working S", "Working...S", "[S] get 45% S", "3/10 (S) 2s", "S")
  first = read(line.replace("S", "⠿"))
  for spinner in spinners.chars {
    next = read(line.replace("S", "{spinner}"))
    expect Reading { ..next, text: first.text } == first
  }
}
