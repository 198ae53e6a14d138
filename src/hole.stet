// A drain hole, and which of two is to be preferred.

// It's cut in the layers from `bottom` to `top`, which count from 0. `center` is a place.
pub data Hole { bottom: Int, top: Int, center: u32 }

// A low hole eases suction, so that comes first. Then it's the shallowest, and the first in reading
// order.
pub fn better(hole: Hole, other: Hole?) -> Hole {
  if other is some(rival) and rank(rival) < rank(hole) { rival } else { hole }
}

fn rank(hole: Hole) -> (Int, Int, u32) { (hole.top, hole.top - hole.bottom, hole.center) }
