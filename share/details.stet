// What people type into the forms. A form shows the message that follows each `where`.
import time
import unicode
import ./depths { Depth, Hole, Sounding, Span }
import ./geometry { Face, Margin, Measurement, WallSize }

pub type Name = Text
  where not it.is_blank() and it.char_count() <= 80, "Enter a few words, up to 80 characters."

// "Tom's en-suite 2" and "TOM’S ENSUITE2" are the same name.
pub fn is_same_name(a: Str, b: Str) -> Bool { name_key(a) == name_key(b) }

// A mark can keep a letter from its accent, and folding can bring out another, as from ŉ.
fn name_key(name: Str) -> Text { without_marks(unicode.name_key(without_marks(name))) }

fn without_marks(name: Str) -> Text {
  unicode
    .split_where(name, c => c.is_space() or unicode.is_default_ignorable(c) or marks.has(c))
    .join("")
}

const marks: Set<Char> = quotes_and_dashes()

fn quotes_and_dashes() -> Set<Char> {
  var found = Set<Char>()
  for bounds in [
    unicode.property_ranges("Quotation_Mark") else panic("Unicode has that property"),
    unicode.property_ranges("Dash") else panic("Unicode has that property"),
    other_marks,
  ] {
    for range in bounds.chunks(2) {
      for code in range[0]..=range[1] { found.add(Char.of(u32(code)) else panic("a character")) }
    }
  }

  found
}

// The first and last of each range that Unicode leaves out of those, though it's typed for one.
const other_marks: List<Int> = [
  0x60, 0x60, 0xb4, 0xb4, 0x2ca, 0x2cb, 0xff40, 0xff40,  // accents that stand alone
  0x2b9, 0x2bd, 0x2ee, 0x2ee, 0xa78b, 0xa78c,  // apostrophes that count as letters
  0x55a, 0x55a, 0x5f3, 0x5f4, 0x7f4, 0x7f5,  // Armenian, Hebrew and N'Ko ones
  0x2032, 0x2037, 0x2057, 0x2057,  // primes
  0x275b, 0x2760, 0x276e, 0x276f, 0x1f676, 0x1f678,  // ornamental quotation marks
  0x2d7, 0x2d7, 0x2027, 0x2027, 0x2043, 0x2043, 0x2796, 0x2796,  // hyphens and minus signs
]

// "Back kitchen" and " back  KITCHEN" are spelled the same, and "Back-kitchen" isn't. An earlier
// release went by this alone, so its data can have one name twice, but never one spelling.
pub fn is_same_spelling(a: Str, b: Str) -> Bool { spelling(a) == spelling(b) }

// Names are sorted by this. Text that's pasted can have any kind of space, and marks that nobody
// can see.
pub fn spelling(name: Str) -> Text {
  visible = unicode.split_where(name, unicode.is_default_ignorable).join("")
  unicode.words(unicode.name_key(visible)).join(" ")
}

pub type Remarks = Text where it.char_count() <= 1_000, "Keep this to 1,000 characters."

pub data WallDetails {
  name: Name,
  size: WallSize,
  front_room: Name,
  back_room: Name,
  construction: Remarks = "",
}

pub fn WallDetails.room(self, face: Face) -> Str {
  match face {
    :front => @front_room
    :back => @back_room
  }
}

// Whether every measurement means the same on both.
pub fn WallDetails.has_same_layout(self, other: WallDetails) -> Bool {
  @size == other.size and @front_room == other.front_room and @back_room == other.back_room
}

// Whether both lie between the same two rooms, either way round.
pub fn WallDetails.has_same_rooms(self, other: WallDetails) -> Bool {
  claim result
    == (@faces(other.front_room)
      and @faces(other.back_room)
      and other.faces(@front_room)
      and other.faces(@back_room))

  (is_same_name(@front_room, other.front_room) and is_same_name(@back_room, other.back_room))
    or (is_same_name(@front_room, other.back_room) and is_same_name(@back_room, other.front_room))
}

spec fn WallDetails.faces(self, room: Str) -> Bool {
  is_same_name(@front_room, room) or is_same_name(@back_room, room)
}

// The code of a refusal that an owner gets past by confirming that their wall is a different one.
pub const unconfirmed_wall = "unconfirmed_wall"

pub table Kind | label: Str {
  pipe         | "Pipe"
  cable        | "Cable"
  weak_spot    | "Weak spot"
}

pub data NoteDetails {
  kind: Kind,
  title: Name,
  place: Measurement,
  remarks: Remarks = "",
  depth: Depth? = none,
}

pub fn NoteDetails.fits(self, wall: WallSize) -> Bool {
  @place.fits(wall) and depths.fits(@depth, wall)
}

pub fn NoteDetails.depth_from(self, face: Face, wall: WallSize) -> Span? {
  depths.seen_from(@depth, @place.face, face, wall)
}

pub data JobPlan {
  title: Name,
  area: Measurement,
  margin: Margin = 150,
  day: time.Date? = none,
  hole: Hole? = none,
}

pub fn JobPlan.sounding(self, note: NoteDetails, wall: WallSize) -> Sounding {
  depths.sounding(note.depth, note.place.face, @hole, @area.face, wall)
}
