// Each letter is a customer, and those with the same letter are identical.
fn listed(letters: Str) -> List<Customer> {
  letters.bytes.map(letter => Customer { name: "{Char(letter)}", plan: :team, reason: :closed })
}

// Where the customer at `position` in the first list is taken to be, after seeing each of the rest.
fn followed(position: Size, lists: [Str]) -> Size? {
  var bookmark = Bookmark(listed(lists[0]), position)
  for letters in lists[1..] { bookmark = bookmark.following(listed(letters)) }
  bookmark.position()
}

test "a twin is followed while others are changed, removed, added or brought back" {
  expect followed(2, ["xaa", "yaa"]) == 2
  expect followed(1, ["xaa", "aa"]) == 0 and followed(2, ["xaa", "aa"]) == 1
  expect followed(0, ["aa", "aaa"]) == 0
  expect followed(1, ["xa", "aa"]) == 1
  expect followed(2, ["xaa", "yxaa"]) == 3 and followed(0, ["ax", "yax"]) == 1
}

test "a customer is lost if any of their twins is changed or removed" {
  expect followed(1, ["aaa", "aa"]) is none and followed(1, ["aa", "ba"]) is none
}

test "a customer who's lost is found again if the next change undoes that" {
  expect followed(0, ["aa", "ba", "aa"]) == 0
  expect followed(1, ["xay", "xy", "xay"]) == 1
  expect followed(1, ["xa", "a", "xa"]) == 1
}

test "an identical customer who comes later isn't taken for one who's lost" {
  expect followed(1, ["xa", "x", "xa"]) is none
  expect followed(0, ["ax", "bx", "ba"]) is none
  expect followed(0, ["ax", "aax", "ax"]) is none
}

test "nor is one who came in saves that were missed, if anything shows it" {
  expect followed(0, ["aa", "baa"]) is none and followed(1, ["xa", "xba"]) is none
  expect followed(0, ["aax", "axa"]) is none and followed(0, ["ax", "ba"]) is none
  expect followed(0, ["aa", "ab"]) is none
}

test "whichever twin Undo brings back, the other isn't taken for them" {
  expect followed(0, ["ax", "aax"]) is none and followed(1, ["xa", "axa"]) is none
}

type Fate = kept | changed | removed

// Each customer is drawn as whether they're a twin, and their fate. Nobody becomes a twin.
test "after any missed saves, a customer is lost just if one of the twins has gone" (
  above: List<(Bool, Fate)>,
  own_fate: Fate,
  below: List<(Bool, Fate)>,
  added: List<Bool>,
) {
  var before = "", after = "", expected: Size? = none, has_twin_gone = false
  for i, (is_twin, fate) in above + [(true, own_fate)] + below {
    letter = if is_twin { "a" } else { "x" }
    before.add(letter)
    if i == above.size { expected = after.size }
    if fate is not :removed {
      after.add(if fate is :kept { letter } else { "y" })
    }

    if is_twin and fate is not :kept { has_twin_gone = true }
  }

  for is_x in added {
    after.add(if is_x { "x" } else { "y" })
  }

  expect followed(above.size, [before, after]) == if has_twin_gone { none } else { expected }
}
