// Depths are whole decimeters, so a reading, the map and the score all use the number that the
// player sees.

pub const per_meter = 10
pub const shallowest = 4 * per_meter
pub const deepest = 76 * per_meter

// How far the water lies below the surface, or is estimated to.
pub type Depth = Int where shallowest <= it <= deepest

pub fn in_meters(decimeters: Size) -> Text { "{decimeters / per_meter}.{decimeters % per_meter}" }

pub fn text(decimeters: Size) -> Text { "{in_meters(decimeters)} m" }

expect text(0) == "0.0 m"
expect text(237) == "23.7 m"
