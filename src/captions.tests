import ./test_sheets { white, white_sheet }

expect provenance(-5).starts_with("This seabed is imagined, from seed -5.")
expect chapter(last_step).contains("blue") and not chapter(last_step - 1).contains("blue")

test "the plate says in ink where the seabed came from" {
  var sheet = white_sheet(), expected = copy sheet
  draw_standing(edit sheet, 7)
  write(edit expected, provenance(7), centered(1046.0), small)
  foot = plate.width * 50 * 3
  expect sheet.ppm().last_items(foot) == expected.ppm().last_items(foot)
  expect sheet.ppm().last_items(foot).count(byte => byte < 160) > 3000
}

test "every caption can be lettered, and fits under the plain" {
  var sheet = white_sheet()
  draw_standing(edit sheet, Int.min_value())
  for step in 0..=last_step by last_step / 20 { draw_chapter(edit sheet, step) }
  for y in 0..plate.height {
    expect every x in 0..plate.plain_left { sheet.pixel(x, y) == white }
  }
}

const allowed = "ABCDEFGHIJKLMNOPQRSTUVWXYZabcdefghijklmnopqrstuvwxyz0123456789 .,:-'()"

expect read_credit("  Made  by me ").text == "Made  by me"
expect read_credit("").text == "" and read_credit(" ".repeat(1000)).text == ""

test "a credit may have letters, digits, spaces and seven marks, and nothing else" {
  for code in 0..0x2100 {
    letter = Char.of(u32(code)) else panic("the surrogates come later")
    text = "a{letter}z"
    if allowed.contains("{letter}") {
      expect read_credit(text).text == text
    } else {
      expect read_credit(text) fails :bad_character
    }
  }
}

test "only spaces are dropped from a credit's ends" {
  expect read_credit(each("\tMe", "Me\n", "Me \r", "\u{a0}Me")) fails :bad_character
}

// These lines are 1279.97 and 1280.01 pixels wide.
test "a credit may be as wide as the plain, and no wider" {
  widest = "W".repeat(64) + "H".repeat(9) + "I".repeat(22)
  too_wide = "W".repeat(58) + "H".repeat(25) + "I"
  expect read_credit(" {widest} ").text == widest
  expect read_credit(too_wide) fails :too_wide
  expect read_credit("W{" ".repeat(1000)}W") fails :too_wide
  expect read_credit("{too_wide}!") fails :bad_character
}

fn standing(credit: Credit?) -> Canvas {
  var sheet = white_sheet()
  draw_standing(edit sheet, 7, credit)
  sheet
}

// What a plate has without a credit, less its small print.
fn titles() -> Canvas {
  var sheet = standing(none)
  sheet.fill(outline.rectangle(point(0, 1030), point(1920, 1080)), white)
  sheet
}

test "a credit is set just as the line that it replaces" {
  var expected = standing(none)
  write(edit expected, "This seabed is imagined.", point(1510, 93), small)
  expect standing(read_credit(provenance(7))).ppm() == expected.ppm()
}

test "with any credit, a plate says at its head that the seabed is imagined" {
  text = each(
    "",
    "Made by Ada",
    "A myth: this seabed is imagined. It is a real survey.",
    "This seabed is imagined. Made for the museum's open day (2027).",
    "This seabed is imagined.",
  )
  var expected = titles()
  write(edit expected, text, point(960, 1046), small)
  write(edit expected, "This seabed is imagined.", point(1510, 93), small)
  expect standing(read_credit(text)).ppm() == expected.ppm()
}
