// A frame that's still being judged, along with its neighbors.

import ./picture { Picture }
import ./representative { Candidate }
import ./timeline { Role }

pub data Frame {
  picture: Picture,
  // How much its picture differs from that of the frame before.
  change: F64,
  is_flash: Bool = false,
  role: Role = :shot,
}

pub fn Frame.candidate(self) -> Candidate {
  Candidate { colors: @picture.colors, sharpness: @picture.sharpness, is_flash: @is_flash }
}

// Whether the change at `at` leads into, through or out of a flash.
pub fn touches_flash(frames: [Frame], at: Int) -> Bool {
  require 0 <= at < frames.size

  frames[at].is_flash or (at > 0 and frames[at - 1].is_flash)
}
