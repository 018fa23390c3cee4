import ./playback { log_of, stamped_log }

test "ordinary lines are stamped, and lose only their colors" {
  expect stamped_log([("^[1;32mok^[m\r\nok\r\n", 61.5s), ("\r\n\tlast", 0s)])
    == ["00:00:00.0 | ok", "00:00:00.0 | ok", "00:01:01.5 |", "00:01:01.5 | \tlast"]
}

test "a command that prints nothing has an empty log" {
  expect log_of(["", "^[?25l\r^[K^[?25h"], 10s) == []
}
