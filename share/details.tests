// The rules about names are proved in terms of `is_same_name`, so only these tests say what it
// means.

fn chars_with(property: Str) -> List<Char> {
  bounds = unicode.property_ranges(property) else panic("Unicode has that property")
  var found = List<Char>()
  for range in bounds.chunks(2) {
    for code in range[0]..=range[1] { found.push(Char.of(u32(code)) else panic("a character")) }
  }

  found
}

test "every kind of space is spacing, and spacing doesn't count" {
  for space in chars_with("White_Space") {
    expect is_same_name("Back{space}kitchen", "Back kitchen")
    expect is_same_name("{space}back {space} KITCHEN{space}", "Back kitchen")
  }
}

test "a character that can't be seen doesn't make another name" {
  for unseen in chars_with("Default_Ignorable_Code_Point") {
    expect is_same_name("{unseen} Back {unseen} kit{unseen}chen{unseen}", "Back kitchen")
    expect is_same_name("Cafe{unseen}\u{301}", "CAFÉ")
  }
}

test "names that look different are different" {
  names = ["Wall 1", "Wall 11", "Wall 1 1", "Wall 1.1", "Cafe", "Café", "台所", "居間"]
  (a, b) = (each(names), each(names))
  expect is_same_name(a, b) == (a == b)
}
