// A frame that's still being judged, along with its neighbors.

import ./picture { Picture }
import ./timeline { Role }

pub data Frame {
  picture: Picture,
  // How much its picture differs from that of the frame before.
  change: F64,
  role: Role = :shot,
}
