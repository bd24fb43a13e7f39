import random

type SmallSide = Side where it <= 200

// The mean of one channel over the pixels under a thumbnail's pixel, worked out directly.
fn plain_mean(raster: Raster, x: Int, y: Int, channel: Int) -> F64 {
  (across, down) = (Int(raster.width), Int(raster.height))
  var sum = 0, count = 0
  for row in y * down / 48..max(y * down / 48 + 1, (y + 1) * down / 48) {
    for column in x * across / 64..max(x * across / 64 + 1, (x + 1) * across / 64) {
      sum += raster.bytes[row * Int(raster.stride) + 3 * column + channel]
      count += 1
    }
  }

  F64(sum) / F64(count)
}

test "each pixel is the mean of those under it, at any size and with any padding" (
  across: SmallSide,
  down: SmallSide,
  padding: u8,
) {
  stride = 3 * Int(across) + padding
  var rng = random.new(stride)
  bytes = rng.bytes(stride * Int(down) - padding)
  raster = Raster { bytes, width: across, height: down, stride: u32(stride) }
  for at, color in shrink(raster) {
    for channel in 0..3 {
      mean = plain_mean(raster, at % width, at / width, channel)
      expect (F64(color[channel]) - mean).abs() <= 0.5001
    }
  }
}

test "the tallest and the widest frames stay white" {
  (across, down) = each((u16(1), u16(65_535)), (u16(65_535), u16(1)))
  bytes = List.filled(3 * 65_535, u8(255))
  raster = Raster { bytes, width: across, height: down, stride: 3 * u32(across) }
  expect shrink(raster).all(color => color == [255, 255, 255])
}
