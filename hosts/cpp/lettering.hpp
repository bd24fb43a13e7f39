// Writes lines of capital letters, of 5 by 7 pixels, on a picture.
#pragma once

#include "drawn_scene.hpp"

namespace made_up {

// Each byte is a column of a letter, with its top pixel in the lowest bit.
constexpr uint8_t font[26][5] = {
    {126, 17, 17, 17, 126}, {127, 73, 73, 73, 54}, {62, 65, 65, 65, 34}, {127, 65, 65, 34, 28}, {127, 73, 73, 73, 65},
    {127, 9, 9, 9, 1},      {62, 65, 73, 73, 122}, {127, 8, 8, 8, 127},  {0, 65, 127, 65, 0},   {32, 64, 65, 63, 1},
    {127, 8, 20, 34, 65},   {127, 64, 64, 64, 64}, {127, 2, 12, 2, 127}, {127, 4, 8, 16, 127},  {62, 65, 65, 65, 62},
    {127, 9, 9, 9, 6},      {62, 65, 81, 33, 94},  {127, 9, 25, 41, 70}, {70, 73, 73, 73, 49},  {1, 1, 127, 1, 1},
    {63, 64, 64, 64, 63},   {31, 32, 64, 32, 31},  {63, 64, 56, 64, 63}, {99, 20, 8, 20, 99},   {7, 8, 112, 8, 7},
    {97, 81, 73, 69, 67},
};

constexpr int line_height = 11;

inline std::string any_line(Dice &dice) {
  std::string line(dice.whole(8, 16), ' ');
  for (char &letter : line) letter = 'A' + dice.whole(0, 25);
  return line;
}

struct Pen {
  Color color = {235, 235, 235};
  float scale = 1;

  // Centers a line on a point, which may be between pixels.
  void write(Image &image, const std::string &line, float middle_x, float middle_y) const {
    float left = middle_x - 3 * scale * line.size(), top = middle_y - 4 * scale;
    for (size_t column = 0; column < 6 * line.size(); column++) {
      for (int row = 0; row < 7 && column % 6 < 5; row++) {
        if (font[line[column / 6] - 'A'][column % 6] >> row & 1) dot(image, left + scale * column, top + scale * row);
      }
    }
  }

  // The same for some lines, one under another.
  Image written(Image image, const std::vector<std::string> &lines, float middle_x = width / 2,
                float middle_y = height / 2) const {
    float y = middle_y - std::floor(line_height * scale * (lines.size() - 1.f) / 2);
    for (const std::string &line : lines) write(image, line, middle_x, y), y += line_height * scale;
    return image;
  }

 private:
  void dot(Image &image, float left, float top) const {
    auto cover = [&](float pixel, float from) { return std::min(pixel + 1, from + scale) - std::max(pixel, from); };
    for (int y = std::max<int>(std::floor(top), 0); y < std::min<float>(top + scale, height); y++) {
      for (int x = std::max<int>(std::floor(left), 0); x < std::min<float>(left + scale, width); x++) {
        image[y * width + x] = mix(image[y * width + x], color, cover(x, left) * cover(y, top));
      }
    }
  }
};

}  // namespace made_up
