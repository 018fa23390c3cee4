fn percent(line: Str) -> Int? { read(line).progress?.percent }

fn likeness(before: Str, after: Str) -> Likeness? {
  [Likeness.same_name, Likeness.remeasured, Likeness.similar].first_where(
    level => read(before).resembles(read(after), level)
  )
}

test "a reading has a line's gist, name, words and head" {
  reading = read("⠋ worker 2 [==>  ] 45% a.c 3s")
  expect reading.gist == "worker 2 == 45% a.c 3s "
  expect (reading.name, reading.words) == ("worker 2 a.c ", "worker a.c ")
  expect (reading.head, reading.head_words) == ("worker 2 ", "worker ")
}

test "progress is a percentage, or else a count" {
  expect percent("[1/4] fetch 99.9%") == 99
  expect percent("[1/4] fetch") == 25
  expect percent("file 3 of 3") == 100
  expect percent("1.5/3.0 MB") == 50
  expect percent("500kB/2MB 1MB/s") == 25
  expect percent(each("cpu 250%", "5/3", "0/0", "on 1/6/2027", "9".repeat(400) + "%", "")) is none
}

test "a repainted line is like its earlier self" {
  expect likeness("| Working.", "✔ Working...") == :same_name
  expect likeness("get 9% (9/100) 1MB/s", "get 10% (10/100) 900kB/s") == :same_name
  expect likeness("get 46%", "get 45%") == :same_name
  expect likeness("9% loss=0.5", "10% loss=4e-01") == :remeasured
  expect likeness("read 10 rows", "read 20 rows") == :similar
  expect likeness("[3/9] Compiling a.c", "[4/9] Linking b") == :similar
  expect likeness("Receiving: 100% (3/3)", "Receiving: 100% (3/3), done.") == :similar
  expect likeness("Installing |", "Installing done") == :similar
  expect likeness("queue 4/4", "queue 4/6") == :same_name
}

test "a line about other work isn't like the one before it" {
  expect likeness("get a.zip 10%", "get b.zip 20%") is none
  expect likeness("get 100%", "get 0%") is none
  expect likeness("epoch 1: 40%", "epoch 2: 0%") is none
  expect likeness("100% a.zip", "100% b.zip") is none
  expect likeness("get 45%", "get the mirror list") is none
  expect likeness("⠋", "") is none
  expect likeness("⠋", "42") is none
}

const spinners = `|/-\⠋⠙⣾◐◓←↖▁▃█▖▘.oO@*+v<^>🌑🕐✶·`

test "no spinner character changes what a line says" {
  line = each("S Working", "Working S", "Working...S", "[S] get 45% S", "3/10 (S) 2s", "S")
  first = read(line.replace("S", "⠿"))
  for spinner in spinners.chars {
    next = read(line.replace("S", "{spinner}"))
    expect Reading { ..next, text: first.text } == first
  }
}
