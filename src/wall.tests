// The story that most tests of links begin with, on the Desk and in scenes. Ann holds the middle of
// a wall, and has spare slabs to give for its two ends.

pub const wall_stock: List<Text> = [
  "ann LIST wall:3-4",
  "ann LIST spare:1-9",
  "bo LIST wall:1-2",
  "bo LIST jade:1-4",
  "cy LIST wall:5-7",
  "cy LIST ruby:1-4",
  "di LIST opal:1-2",
]

pub const wall_link = "ann LINK bo spare:1-2 FOR wall:1-2 AND cy spare:3-4 FOR wall:5-6 3600"

// Who holds wall:1-7, before that link settles and afterward.
pub const wall_as_listed = "bo bo ann ann cy cy cy"
pub const wall_settled = "ann ann ann ann ann ann cy"

// A test adds the lifetime.
pub const three_way_link =
  "ann LINK bo spare:6 FOR jade:2 AND cy spare:7 FOR ruby:1 AND di spare:8 FOR opal:2"
