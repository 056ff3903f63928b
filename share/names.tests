// The rules about names are proved in terms of `is_same_name`, so only these tests say what it
// means.

fn chars_with(property: Str) -> List<Char> {
  bounds = unicode.property_ranges(property) else panic("Unicode has that property")
  var found = List<Char>()
  for range in bounds.chunks(2) {
    for code in range[0]..=range[1] { found.push(Char.of(u32(code)) else panic("a character")) }
  }

  found
}

test "every kind of space is spacing, and spacing doesn't count" {
  for space in chars_with("White_Space") {
    expect is_same_name("Back{space}kitchen", "Back kitchen")
    expect is_same_name("{space}back {space} KITCHEN{space}", "Back kitchen")
  }
}

test "a character that can't be seen doesn't make another name" {
  for unseen in chars_with("Default_Ignorable_Code_Point") {
    expect is_same_name("{unseen} Back {unseen} kit{unseen}chen{unseen}", "Back kitchen")
    expect is_same_name("Cafe{unseen}\u{301}", "CAFÉ")
  }
}

// Unicode doesn't class the last of these as quotation marks or dashes, but people type them as
// such.
fn marks_that_dont_count() -> List<Char> {
  ["White_Space", "Quotation_Mark", "Dash", "Default_Ignorable_Code_Point"].flat_map(chars_with) + [
    '`', '´', '\u{ff40}', 'ʼ', 'ʻ', 'ʽ', 'ʹ', '\u{02ee}', '′', '\u{2033}', '՚', '׳', 'Ꞌ', 'ꞌ', '❜',
    '\u{275d}', '⁃', '˗', '➖',
  ]
}

test "no space, apostrophe, quotation mark, hyphen or dash counts, wherever it is" {
  for mark in marks_that_dont_count() {
    expect is_same_name("{mark}Tom{mark}s{mark}{mark}room{mark}2{mark}", "TOMSROOM2")
    expect is_same_name("Cafe{mark}\u{301}", "CAFÉ")
  }
}

test "a mark that's put into any name leaves it the same name" (front: Text, back: Text, pick: u8) {
  marks = [" ", "'", "’", "“", "\"", "-", "–", "—"]
  expect is_same_name("{front}{marks[Int(pick) % marks.size]}{back}", "{front}{back}")
}

test "each character is the same in capitals, and with its accent typed apart" {
  for c in ["L", "M", "N", "P", "S", "Z"].flat_map(chars_with) {
    expect is_same_name("{c}", unicode.fold_full("{c}")) and is_same_name("{c}", unicode.nfd("{c}"))
  }
}

test "names that look different are different" {
  names = [
    "Wall 1", "Wall 11", "Wall 1.1", "Wall 1/1", "Wall one", "Tom's", "Tim's", "Cafe", "Café",
    "台所", "居間", "ホール", "ホル",
  ]
  (a, b) = (each(names), each(names))
  expect is_same_name(a, b) == (a == b)
}
