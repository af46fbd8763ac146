// How scenes of several subjects begin. Each needs an exchange that's still empty.
import ../reading { expect_replies }
import ../wall { wall_stock }
import ./harness { send }

// Ann offers the same slab to Bo, as offer 1, and to Cy, as offer 2.
pub fn offer_one_slab_twice() {
  expect send("ann LIST onyx:1") == "OK"
  expect send("bo LIST onyx:2") == "OK"
  expect send("cy LIST onyx:3") == "OK"
  expect send("ann OFFER bo onyx:1 FOR onyx:2 86400") == "OK 1 1"
  expect send("ann OFFER cy onyx:1 FOR onyx:3 86400") == "OK 2 1"
}

// What BLOCK onyx may say after that.
pub const nothing_swapped = "OK 3\nSLAB onyx:1 ann\nSLAB onyx:2 bo\nSLAB onyx:3 cy"
pub const swapped_with_bo = "OK 3\nSLAB onyx:1 bo\nSLAB onyx:2 ann\nSLAB onyx:3 cy"
pub const swapped_with_cy = "OK 3\nSLAB onyx:1 cy\nSLAB onyx:2 bo\nSLAB onyx:3 ann"

pub fn list_wall_stock() {
  for line in wall_stock { expect send(line) == "OK" }
}

// Ann links spare:1 for Bo's wall:1-2, as offer 1, with spare:2 for Cy's wall:5-6, as offer 2.
pub fn link_two_spares() {
  expect_replies(send, [
    ("ann LIST spare:1-2", "OK"),
    ("bo LIST wall:1-2", "OK"),
    ("bo LIST jade:1-4", "OK"),
    ("cy LIST wall:5-6", "OK"),
    ("ann LINK bo spare:1 FOR wall:1-2 AND cy spare:2 FOR wall:5-6 3600", "OK 1,2"),
  ])
}
