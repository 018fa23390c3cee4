fn likeness(before: Str, after: Str) -> Likeness? {
  [Likeness.same_name, Likeness.remeasured, Likeness.similar].first_where(
    level => resembles(readings.read(before), readings.read(after), level)
  )
}

test "a repainted line is like its earlier self" {
  expect likeness("| Working.", "✔ Working...") == :same_name
  expect likeness("get 9% (9/100) 1MB/s", "get 10% (10/100) 900kB/s") == :same_name
  expect likeness("get 46%", "get 45%") == :same_name
  expect likeness("9% loss=0.5", "10% loss=4e-01") == :remeasured
  expect likeness("read 10 rows", "read 20 rows") == :similar
  expect likeness("[3/9] Compiling a.c", "[4/9] Linking b") == :similar
  expect likeness("Receiving: 100% (3/3)", "Receiving: 100% (3/3), done.") == :similar
  expect likeness("Installing |", "Installing done") == :similar
  expect likeness("queue 4/4", "queue 4/6") == :same_name
}

test "a line about other work isn't like the one before it" {
  expect likeness("get a.zip 10%", "get b.zip 20%") is none
  expect likeness("get 100%", "get 0%") is none
  expect likeness("epoch 1: 40%", "epoch 2: 0%") is none
  expect likeness("100% a.zip", "100% b.zip") is none
  expect likeness("get 45%", "get the mirror list") is none
  expect likeness("⠋", "") is none
  expect likeness("⠋", "42") is none
}
