fn sketch(panels: [Panel], marked: [Bool]) -> Text {
  draw(panels, marked, value => value.to_fixed(0))
}

test "a dip is drawn to scale, with its shadow and its mark" {
  panel = Panel { title: "dip", values: [80.0, 0.0, 45.0, 20.0], shadow: [80.0, 60.0, 45.0, 10.0] }
  expect sketch([panel], [false, true, false, false]).lines() == [
    "         dip",
    "    80  ┤████████                        ",
    "        │████████                        ",
    "    60  ┤████████░░░░░░░░                ",
    "        │████████░░░░░░░░▄▄▄▄▄▄▄▄        ",
    "    40  ┤████████░░░░░░░░████████        ",
    "        │████████░░░░░░░░████████        ",
    "    20  ┤████████░░░░░░░░████████████████",
    "        │████████░░░░░░░░████████████████",
    "     0  └────────╧╧╧╧╧╧╧╧────────────────",
    "season   1                              4",
  ]
}

test "every season is in the chart, however many there are" {
  seasons = each(1, 5, 17, 31, 32, 33, 100, 65_535)
  columns = seasons_by_column(seasons)
  expect columns.size <= max_columns
    and columns[0].0 == 0
    and columns[columns.size - 1].1 == seasons
  for at in 1..columns.size { expect columns[at].0 <= columns[at - 1].1 }
}

test "flat lines are drawn, in bands that fit 80 columns" {
  level = each(0.0, 31_000.0)
  panel = Panel { title: "flat", values: [level], shadow: [level] }
  text = sketch([panel, panel, panel], [false])
  expect text.count("flat") == 3 and text.count("season") == 2
  expect text.contains("█") == (level > 0.0)
  expect text.lines().all(line => line.char_count() <= 80)
}
