import ../examples { Example }
import ./damage { Flaw }
import ./layout { line_width }

const first = "1 25544U 98067A   08264.51782528 -.00002182  00000-0 -11606-4 0  2927"
const second = "2 25544  51.6416 247.4627 0006703 130.5360 325.0288 15.72125391563537"

fn flaws(text: Str) -> List<(Row, Flaw)> {
  :refused(:bad_lines(lines)) = read(text) else return []
  lines.map(bad => (bad.row, bad.flaw))
}

fn flaw_in_second(text: Str) -> Flaw? { flaws("{first}\n{text}").first().map(found => found.1) }

fn collapse(text: Str) -> Text {
  text.lines().map(line => line.words().list().join(" ")).join("\n")
}

test "a name is optional, and blank lines and trailing spaces don't matter" {
  expect decode("{first}\n{second}").name is none
  expect decode("\nISS (ZARYA)   \r\n{first}  \r\n\r\n{second}\r\n").name == "ISS (ZARYA)"
  expect decode("0 ISS\n{first}\n{second}").name == "ISS"
}

test "anything but one pair of lines is refused" {
  expect decode(" \n") fails :empty
  expect decode(first) fails :one_line
  expect decode("ISS\n{first}") fails :one_line
  expect decode("{first} {second}") fails :run_together
  expect decode("{second}\n{first}") fails :swapped
  expect decode("{second}\n{first}\n{second}") fails :too_many(3)
  expect decode("ISS\n{first}\n{second}\nISS\n{first}\n{second}") fails :too_many(6)
}

test "a name above either line alone is one line, and not a damaged pair" {
  alone = each(first, second, " {first}", " {second}", collapse(first), collapse(second))
  expect decode("{each("ISS (ZARYA)", "0 ISS", "1998-067A")}\n{alone}") fails :one_line
}

test "a line of elements above a good pair isn't taken for its name, however it's damaged" {
  stray = each(first, second)
  damaged = each(
    " {stray}",
    "\t{stray}",
    "\u{a0}{stray}",
    "> {stray}",
    "0 {stray}",
    stray[1..],
    stray[..8],
    " {stray[..30]}",
    collapse(stray),
    stray.replace(" ", ""),
    stray.replace(" ", "\t"),
  )
  expect decode("{damaged}\n{first}\n{second}") fails :too_many(3)
}

test "a name may have digits, and even begin with one" {
  name = each(
    "1KUNS-PF",
    "1 HOPE",
    "2023-054AB",
    "COSMOS 2251 DEB (1993-036BKW, catalog number 37511)",
    "Lacrosse 5      15.0  0.0  0.0  2.7 v   719 x 712",
  )
  expect decode("{each("", "  ", "0 ")}{name}\n{first}\n{second}").name == name
}

test "words in a line's place aren't said to have been collapsed" {
  expect flaw_in_second("ISS (ZARYA)") == :misfit(1)
  expect flaw_in_second("2023-054AB") == :misfit(2)
  expect flaws("Dear Ann,\nhere they are") == [(Row.one, Flaw.misfit(1)), (Row.two, Flaw.misfit(1))]
}

test "a damaged line 1 above line 2 is reported, and not taken for a name" {
  expect flaws(" {first}\n{second}") == [(Row.one, Flaw.indented)]
  expect flaws("> {first}\n{second}") == [(Row.one, Flaw.too_long)]
  expect flaws("{first[..20]}\n{second}") == [(Row.one, Flaw.cut_short)]
  expect flaws("I{first[1..]}\n{second}") == [(Row.one, Flaw.misfit(1))]
}

test "collapsed spaces are reported where each line stops lining up" {
  expect flaws(collapse("{first}\n{second}"))
    == [(Row.one, Flaw.collapsed(17)), (Row.two, Flaw.collapsed(11))]
}

test "every example is reported as collapsed once it has been" (example: Example) {
  found = flaws(collapse(example.text()))
  expect not found.is_empty() and found.all(((_, flaw)) => flaw is :collapsed(_))
}

test "losing any one space is reported, against that line alone" (example: Example, row: Row) {
  written = example.text().lines()[row.number]
  for lost in 0..written.size {
    if written[lost] != ' ' { continue }
    found = flaws(example.text().replace(written, "{written[..lost]}{written[lost + 1..]}"))
    expect found.map(flaw => flaw.0) == [row]
  }
}

test "spaces that collapse only at the end of a line are still called collapsed" {
  late = "2 28057 108.4283 247.6961 0000884 188.1964 271.9322 14.35478080   550"
  expect flaw_in_second(collapse(late)) is some(:collapsed(_))
}

test "other damage is told from collapsed spaces" {
  expect flaw_in_second(" {second}") == :indented
  expect flaw_in_second("{second}0") == :too_long
  expect flaw_in_second(second[..68]) == :cut_short
  expect flaw_in_second(second.replace("0006703", "006703")) == :missing_character(33)
  expect flaw_in_second(second.replace("0006703", "O006703")) == :misfit(27)
  expect flaw_in_second(second.replace("  ", "\t")) == :foreign(8, '\t')
  expect flaw_in_second(second.replace("  ", " \u{a0}")) == :foreign(9, '\u{a0}')
}

test "the older and amateur ways of writing line 1 are read" {
  written = each(
    "1 25544U          80230.29629788  .01431103  00000-0  14311-1      13",
    "1 25544U 98067ABC 08264.51782528 0.00002182  00000+0  00000 0 0    05",
    "1 25544C 98067A   08 64.51782528 +.00002182 +00000-0 +11606-4 0 02927",
  )
  expect decode("{written}\n{second}").set.one.text() == written
}

test "damaged text is refused, or else read just as it's written" (at: u8, cut: u8, added: Text) {
  from = Int(at) % line_width
  damaged = "{second[..from]}{added}{second[min(from + Int(cut) % 4, line_width)..]}"
  if read("{first}\n{damaged}") is :decoded(satellite) {
    expect damaged.lines().any(line => line.trim_end() == satellite.set.two.text())
  }
}

// This has 24 digits.
const sparse_first = "1     5U          00179.78495062  .00000023                         9"
const sparse_second = "2     5  34.2682 348.7242 1859667 331.7664  19.3264 10.82419157     7"

test "a sparse line with tabs or no spaces isn't taken for a name" {
  stray = sparse_first.replace(" ", each("\t", "", "\u{a0}"))
  expect decode("{stray}\n{sparse_first}\n{sparse_second}") fails :too_many(3)
  expect flaws("{stray}\n{sparse_second}").map(found => found.0) == [Row.one]
}

// The parts that a line 1 may do without.
data Extras {
  has_letter: Bool,
  has_launch: Bool,
  sign: SignColumn,
  second_derivative: Exponential,
  drag: Exponential,
  has_model: Bool,
  has_set_number: Bool,
}

table SignColumn | text: Str {
  blank          | " "
  minus          | "-"
  plus           | "+"
  zero           | "0"
}

table Exponential | text: Str {
  blank           | "        "
  bare            | " 00000 0"
  signed          | "-11606-4"
  long            | "87000-10"
}

fn line_with(extras: Extras) -> Text {
  catalog = if extras.has_letter { "A0005" } else { "    5" }
  launch = if extras.has_launch { "58  2  B" } else { "        " }
  model = if extras.has_model { "0" } else { " " }
  set_number = if extras.has_set_number { "  47" } else { "    " }
  "1 {catalog}U {launch} 00  9.78495062 {extras.sign.text}.00000023 "
    + "{extras.second_derivative.text} {extras.drag.text} {model} {set_number}9"
}

test "a line with any of its fields blank is read, and is never a name, however it's spaced" (
  extras: Extras,
) {
  whole = line_with(extras)
  pair = "{whole}\n2 {whole[2..7]}{sparse_second[7..]}"
  expect decode(pair).set.one.text() == whole
  expect flaws(collapse(pair)).map(((_, flaw)) => flaw is :collapsed(_)) == [true, true]
  packed = whole.replace(" ", "")
  for stray in [
    packed,
    "0 {packed}",
    "> {whole}",
    whole.replace(" ", "\t"),
    packed.char_list().map(character => "{character}").join(" "),
  ] {
    expect decode("{stray}\n{pair}") fails :too_many(3)
    expect read("VANGUARD 1\n{stray}")
      == :refused(if stray.size > 103 { :run_together } else { :one_line })
  }
}

test "a name may have as many digits as a sparse line, and even look much like one" {
  name = each(
    "12345678901234567890123456789",
    "DEB 1958-002B, EPOCH 00179.78495062 .00000023",
    "15U00179.78495062.00000023",
    "15X00179.78495062.000000239",
    "15U00179.78495062.00000023-9",
  )
  expect decode("{name}\n{sparse_first}\n{sparse_second}").name == name
}

// A web page that collapses spaces turns the line break into one as well.
test "two lines that were collapsed into one are said to be run together" (extras: Extras) {
  second_line = each(
    second,
    sparse_second,
    "2     5   0.0000   0.0000 0000000   0.0000   0.0000  1.00000000     8",
  )
  expect decode(collapse("{line_with(extras)} {second_line}")) fails :run_together
}
