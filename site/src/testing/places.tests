// The places that tests point at. They're in the world's units, so they hold in any window.
import shading { Vec2, vec2 }

// Tickets and README.md give places as pixels of a window of 1344 by 848. This is one's width.
pub const pixel_size: F32 = 0.125

pub fn pixel(x: F32, y: F32) -> Vec2 { vec2(x * pixel_size - 84, y * pixel_size - 6) }

pub const air = pixel(600, 180)
pub const on_leaf = pixel(598, 505)
pub const on_tuber = pixel(540, 740)

// These are the middles of stems.
pub const trunk = pixel(614, 581)
pub const other_trunk = pixel(740, 580)
pub const leaf_stalk = pixel(662, 496)
pub const tuber_stalk = pixel(593, 692)
pub const three_stems: List<Vec2> = [trunk, leaf_stalk, tuber_stalk]

// The graft that `make_graft` makes. It crosses `leaf_stalk`.
pub const graft_start = pixel(521, 376)
pub const graft_end = pixel(672, 508)
pub const graft_middle = pixel(596, 419)

// How many stems the vine has of its own. Grafts take the ids that come after theirs.
pub const own_stems = 169
pub const first_graft = own_stems

pub type OwnStem = u8 where it < own_stems
