// Small files for tests to add. Each is blue-gray, with at most two blocks of color.
pub const aisle: [u8] = embed "aisle.png"            // 4000 by 3000
pub const door: [u8] = embed "door.png"              // 300 by 500
pub const other_door: [u8] = embed "other-door.png"  // 300 by 500
pub const square: [u8] = embed "square.png"          // 4096 by 4096
pub const wide: [u8] = embed "wide.png"              // 4097 by 100
pub const strip: [u8] = embed "strip.png"            // 4096 by 2
pub const tiny: [u8] = embed "tiny.png"              // 4 by 3
pub const gif: [u8] = embed "dot.gif"

// This is stored as 400 by 300 with its top left quarter red, and marked to be turned a quarter
// clockwise.
pub const turned: [u8] = embed "turned.jpg"
