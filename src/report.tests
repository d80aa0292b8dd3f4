test "the accuracy map marks the squares that lose throws" {
  squares = [
    Tally { thrown: 2, located: 2, total_error: 4.0, worst_error: 3.0 },
    Tally { thrown: 2, located: 1, total_error: 31.0, worst_error: 31.0 },
    Tally { thrown: 2 },
    Tally { thrown: 2, located: 2, total_error: 10.0, worst_error: 5.0 },
  ]

  text = accuracy(Survey { columns: 2, rows: 2, force: 9, squares })
  expect text.lines()[2..].join("\n")
    == "  2  31*\n  -   5\n\nLocated 5 of 8 throws of force 9. Mean error 9.0 mm, worst 31.0 mm."
}
