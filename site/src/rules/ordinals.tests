import random
import ./alphabet { characters }
import ./helpers { plain_endings }

fn endings_in(typed: [Text]) -> List<Bool> {
  List.filled_by(typed.size, i => is_in_ending(typed, i))
}

// The text, with brackets round each ending.
fn marked(text: Str) -> Text {
  typed = characters(text)
  List
    .filled_by(typed.size, i => if is_in_ending(typed, i) { "[{typed[i]}]" } else { typed[i] })
    .join("")
    .replace("][", "")
}

test "the four endings are known after any digit, whatever the grammar" {
  expect marked("1st 2nd\n3rd 50th") == "1[st] 2[nd]\n3[rd] 50[th]"
  expect marked("(21st), 2th") == "(21[st]), 2[th]"
  expect marked("22nd-23rd") == "22[nd]-23[rd]"
  expect marked("A4th’s 9st\u{a0}x 0rd♥") == "A4[th]’s 9[st]\u{a0}x 0[rd]♥"
}

test "text that only looks like an ordinal has no ending" {
  text = each(
    "14TH 14 th",
    "4ths 1st2",
    "Beth 1er",
    "th",
    "4t",
    "4Th 4tH",
    "4\nth 4\u{a0}th 4.th",
    "1sd 2nt",
    "4thé 4th愛",
    "4th\u{301} 1s\u{30c}t 1\u{301}st",
  )
  expect marked(text) == text
}

test "an ending that runs into another number isn't one, but the last still is" {
  expect marked("1st2nd") == "1st2[nd]"
}

const pieces: List<Text> = [
  "1",
  "0",
  "st",
  "nd",
  "rd",
  "th",
  "s",
  "t",
  "h",
  "d",
  "T",
  "é",
  " ",
  "\n",
  "-",
  "\u{301}",
]

test "the endings are those that a plain search finds" {
  var rng = random.new(13), found = 0
  for _ in 0..10_000 {
    typed = characters(List.filled_by(rng.below(8), _ => pieces[rng.below(pieces.size)]).join(""))
    expect endings_in(typed) == plain_endings(typed)
    found += endings_in(typed).count(it => it) / 2
  }

  expect found > 300
}
