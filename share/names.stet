// When two walls or two rooms have the same name, and the order that names are listed in.
import unicode

// "Tom's en-suite 2" and "TOM’S ENSUITE2" are the same name.
pub fn is_same_name(a: Str, b: Str) -> Bool { name_key(a) == name_key(b) }

// A mark can keep a letter from its accent, and folding can bring out another, as from ŉ.
fn name_key(name: Str) -> Text { without_marks(unicode.name_key(without_marks(name))) }

fn without_marks(name: Str) -> Text {
  unicode
    .split_where(name, c => c.is_space() or unicode.is_default_ignorable(c) or marks.has(c))
    .join("")
}

const marks: Set<Char> = quotes_and_dashes()

fn quotes_and_dashes() -> Set<Char> {
  var found = Set<Char>()
  for bounds in [
    unicode.property_ranges("Quotation_Mark") else panic("Unicode has that property"),
    unicode.property_ranges("Dash") else panic("Unicode has that property"),
    other_marks,
  ] {
    for range in bounds.chunks(2) {
      for code in range[0]..=range[1] { found.add(Char.of(u32(code)) else panic("a character")) }
    }
  }

  found
}

// The first and last of each range that Unicode leaves out of those, though it's typed for one.
const other_marks: List<Int> = [
  0x60, 0x60, 0xb4, 0xb4, 0x2ca, 0x2cb, 0xff40, 0xff40,  // accents that stand alone
  0x2b9, 0x2bd, 0x2ee, 0x2ee, 0xa78b, 0xa78c,  // apostrophes that count as letters
  0x55a, 0x55a, 0x5f3, 0x5f4, 0x7f4, 0x7f5,  // Armenian, Hebrew and N'Ko ones
  0x2032, 0x2037, 0x2057, 0x2057,  // primes
  0x275b, 0x2760, 0x276e, 0x276f, 0x1f676, 0x1f678,  // ornamental quotation marks
  0x2d7, 0x2d7, 0x2027, 0x2027, 0x2043, 0x2043, 0x2796, 0x2796,  // hyphens and minus signs
]

// ## The order of a list

// Spaces and marks count here, so "Bed wall" comes before "Bedroom wall".
pub fn sort_key(name: Str) -> Text { lowercase_words(name) }

// Text that's pasted can have any kind of space, and characters that nobody can see.
fn lowercase_words(name: Str) -> Text {
  visible = unicode.split_where(name, unicode.is_default_ignorable).join("")
  unicode.words(unicode.name_key(visible)).join(" ")
}

// ## The allowance for old data
// An earlier release told names apart unless they were identical. So its data can hold look-alikes,
// such as "Back kitchen" and "Back-kitchen", which are now the same name.

// Capitals and extra spaces aside, so "Back kitchen" and " back  KITCHEN" are identical.
pub fn is_identical(a: Str, b: Str) -> Bool { lowercase_words(a) == lowercase_words(b) }
