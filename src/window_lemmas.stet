// Why each stage leaves the window's claims true.

part of window

// A new frame is too far ahead to bear on any change that has been looked at.
proof fn arrival_does_no_harm(earlier: [Frame], before: [Frame], after: [Frame], longest: Size) {
  require after.size == before.size + 1, identical(after[..before.size], before)
  require not after[before.size].is_flash, after[before.size].role == :shot
  require every at in 0..before.size {
    if before[at].role == :cut { at + longest < before.size }
  }

  require is_searched(earlier, before, before.size - longest, longest)
  require has_no_flash_cut(earlier, before, longest)
  claim is_searched(earlier, after, before.size - longest, longest)
  claim has_no_flash_cut(earlier, after, longest)
}

proof fn release_does_no_harm(earlier: [Frame], frames: [Frame], next: Int, longest: Size) {
  require not frames.is_empty(), next > 1
  require is_searched(earlier, frames, next, longest), has_no_flash_cut(earlier, frames, longest)
  claim is_searched(earlier + [frames[0]], frames[1..], next - 1, longest)
  claim has_no_flash_cut(earlier + [frames[0]], frames[1..], longest)
}

// A new flash can only excuse a cut.
proof fn flashes_do_no_harm(earlier: [Frame], before: [Frame], after: [Frame], longest: Int) {
  require frame.only_adds_flashes(before, after)
  require has_no_flash_cut(earlier, before, longest)
  claim has_no_flash_cut(earlier, after, longest)
}

// Roles may change, so long as each new cut is at a large change that the search for flashes has
// passed over, with all that came just before it still in view.
proof fn roles_do_no_harm(
  earlier: [Frame],
  before: [Frame],
  after: [Frame],
  next: Int,
  longest: Int,
) {
  require frame.keeps_marks(before, after)
  require every at in 0..after.size {
    if after[at].role == :cut and before[at].role != :cut {
      at < next
        and (earlier.is_empty() or at > longest)
        and not after[at].change < picture.large_difference
        and not after[at].is_flash
        and (at == 0 or not after[at - 1].is_flash)
    }
  }

  require is_searched(earlier, before, next, longest), has_no_flash_cut(earlier, before, longest)
  claim is_searched(earlier, after, next, longest)
  claim has_no_flash_cut(earlier, after, longest)
}
