test "a window is a number of minutes, or a length with units" {
  expect Window.read(each("90", "90m", "90 min", "1h30m", "1.5h")) == Window { length: 90m }
  expect Window.read("0") == Window { length: 0s }
}

test "anything else isn't a window" {
  expect Window.read(each("", "-5", "-5m", "1:30", "1.5", "soon", "99999999999999999999")) is none
}

test "a length leaves out the units that are zero" {
  expect [0s, 45s, 90m, 2h, 2h + 5s, 61s].map(length => format_length(length))
    == ["0s", "45s", "1h30m", "2h", "2h5s", "1m1s"]
}

test "a window reads back as it's written" (window: Window) {
  expect Window.read("{window}") == window
}
