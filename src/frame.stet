// A frame that's still being judged, along with its neighbors.

import ./picture { Picture }
import ./timeline { Role }

pub data Frame {
  picture: Picture,
  // How much its picture differs from that of the frame before.
  change: F64,
  is_flash: Bool = false,
  role: Role = :shot,
}

// Whether the change at `at` leads into, through or out of a flash.
pub fn touches_flash(frames: [Frame], at: Int) -> Bool {
  require 0 <= at < frames.size

  frames[at].is_flash or (at > 0 and frames[at - 1].is_flash)
}
