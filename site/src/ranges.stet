// Places and depths in words. These are markup, so that no range breaks across lines.
import ../../share/details { NoteDetails, WallDetails }
import ../../share/geometry { Face, Rect }
import ./words

pub view Range(start: Int, end: Int) {
  <span class="range">"{start.with_commas()}–{words.mm(end)}"</span>
}

pub view Position(rect: Rect) {
  <Range start={rect.left} end={rect.right}/>
  " from the left, "
  <Range start={rect.bottom} end={rect.top}/>
  " up"
}

pub view DepthFrom(start: Int, end: Int, room: Str) {
  <Range start={start} end={end}/>" deep from the {room} side"
}

// This is for a note that has a depth.
pub view NoteDepth(note: NoteDetails, face: Face, wall: WallDetails) {
  if note.depth_from(face, wall.size) is some(seen) {
    <DepthFrom start={seen.start} end={seen.end} room={wall.room(face)}/>
  } else {
    "Depth from the {wall.room(face)} side isn't known without the wall's thickness"
  }
}
