const first = "1 08195U 75081A   06176.33215444  .00000099  00000-0  11873-3 0   813"
const second = "2 08195  64.1586 279.0717 6877146 264.7651  20.2257  2.00491383225656"

fn sample(row: Row) -> Text {
  if row == :one { first } else { second }
}

test "fields that touch are told apart by their columns" {
  line = Line.of(:two, second) else panic("refused")
  expect line.written(:mean_motion) == " 2.00491383"
  expect digits(line.written(:mean_motion)) == 200_491_383
  expect line.written(:revolutions) == "22565"
  expect line.check() == Check { sum: 226, stated: 6 }
}

test "a line isn't read as the other one" {
  expect Line.of(:one, first) is not none
  expect Line.of(:two, first) is none and Line.of(:one, second) is none
}

test "a line that has lost any character is refused, even if it's padded back to width" {
  row = each(Row.one, Row.two)
  text = sample(row)
  for lost in 0..line_width {
    shorter = "{text[..lost]}{text[lost + 1..]}"
    expect Line.of(row, shorter) is none
    expect Line.of(row, "{shorter} ") is none
    expect Line.of(row, " {shorter}") is none
  }
}

test "a blank may pad a number, but not interrupt it" {
  expect first_misfit(:two, second.replace("279.", "  9.")) is none
  expect first_misfit(:two, second.replace("279.", "2 9.")) == 19
  expect first_misfit(:two, second.replace("08195", "8 195")) == 4
}
