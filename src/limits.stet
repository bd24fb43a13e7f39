// The caller's lengths, which every stage that judges frames goes by.

pub data Limits {
  // The most frames in a flash.
  flash: u8,
  // The most frames in a dissolve, or in each part of a fade.
  transition: u16,
  // The most frames in a row that only show the picture before them again.
  repeats: u8,
}

// The most frames that one picture is shown for, so frames this far apart have different pictures.
pub fn Limits.frames_per_picture(self) -> Int { Int(@repeats) + 1 }
