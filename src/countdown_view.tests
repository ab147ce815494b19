test "each large digit looks like itself" {
  var frame = Frame.new((44, 3))
  draw(edit frame, "0123456789:", sun)
  expect frame.text().lines().map(line => line.trim_end()) == [
    "┏━┓ ╺┓  ┏━┓ ┏━┓ ╻ ╻ ┏━╸ ┏━╸ ╺━┓ ┏━┓ ┏━┓ ▄",
    "┃ ┃  ┃  ┏━┛  ━┫ ┗━┫ ┗━┓ ┣━┓   ┃ ┣━┫ ┗━┫",
    "┗━┛ ╺┻╸ ┗━╸ ┗━┛   ╹ ┗━┛ ┗━┛   ╹ ┗━┛ ╺━┛ ▀",
  ]
}
