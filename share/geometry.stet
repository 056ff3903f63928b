// Places on a wall, in whole millimeters.

pub type WallLength = Int where 100 <= it <= 50_000, "Enter whole millimeters, from 100 to 50,000."

pub data WallSize { width: WallLength, height: WallLength }

// The two sides of a wall. People only ever see the name of the room that each one faces.
pub type Face = front | back
