// A C++17 wrapper for the library's C header. It frees what it owns, and reports errors by throwing.
#pragma once

#include <cstdint>
#include <memory>
#include <optional>
#include <stdexcept>
#include <vector>

#include "shotfinder.h"

namespace shots {

using Settings = shotfinder_Settings;

// The usual settings for a film. Throws std::invalid_argument if a number is out of range.
inline Settings settings_for(uint16_t width, uint16_t height, double frames_per_second) {
  Settings settings;
  if (shotfinder_try_Settings_new(nullptr, width, height, frames_per_second, &settings) != shotfinder_RETURNED) {
    throw std::invalid_argument(shotfinder_stopped());
  }
  return settings;
}

enum class Kind {
  shot = shotfinder_Kind_shot,
  cut = shotfinder_Kind_cut,
  fade = shotfinder_Kind_fade,
  dissolve = shotfinder_Kind_dissolve,
};

inline const char *name(Kind kind) {
  switch (kind) {
    case Kind::shot: return "shot";
    case Kind::cut: return "cut";
    case Kind::fade: return "fade";
    case Kind::dissolve: return "dissolve";
  }
  throw std::invalid_argument("not a kind of segment");
}

// The frames from `start` up to but not including `end`, counted from 0. A cut has none.
struct Segment {
  Kind kind;
  int64_t start;
  int64_t end;
  std::optional<int64_t> representative;  // Every shot has one, and no transition does.
};

namespace detail {

// Owns one of the library's values, and the heap that it lives in.
template <typename Value>
class Handle {
 public:
  // `ended` is the message for a call that comes after the value is gone.
  explicit Handle(const char *ended) : ended_(ended) {}

  shotfinder_Heap *heap() { return &live_state().heap; }
  Value *value() { return &live_state().value; }
  void end() { state_.reset(); }

  // A call that stops, as it does if memory runs out, loses the value.
  void check(shotfinder_TryStatus status) {
    if (status == shotfinder_RETURNED) return;
    std::runtime_error error(shotfinder_stopped());
    end();
    throw error;
  }

 private:
  // All that the library allocates is in the heap, so freeing that frees the value.
  struct State {
    shotfinder_Heap heap{};
    Value value;
    ~State() { shotfinder_free_heap(&heap); }
  };

  State &live_state() {
    if (!state_) throw std::logic_error(ended_);
    return *state_;
  }

  const char *ended_;
  std::unique_ptr<State> state_ = std::make_unique<State>();
};

}  // namespace detail

// The C header hides its types from other shared objects, which is harmless in a private member.
#pragma GCC diagnostic push
#pragma GCC diagnostic ignored "-Wattributes"

// Divides one film. Use each Finder from one thread at a time.
class Finder {
 public:
  // Throws std::invalid_argument if a setting is out of range.
  explicit Finder(const Settings &settings) {
    auto status = shotfinder_try_Finder_new(finder_.heap(), &settings, finder_.value());
    if (status == shotfinder_PANICKED) throw std::invalid_argument(shotfinder_stopped());
    finder_.check(status);
  }

  // Takes the next frame, as rows of RGB bytes that start `stride` bytes apart, and returns the
  // segments that are now certain. If the frame doesn't match the settings, this throws
  // std::invalid_argument, and the Finder is as it was.
  std::vector<Segment> push(const uint8_t *pixels, size_t size, uint32_t stride) {
    shotfinder_SegmentListOrBadFrame result;
    finder_.check(shotfinder_try_Finder_push(finder_.heap(), finder_.value(), {pixels, size}, stride, &result));
    if (result.kind == shotfinder_SegmentListOrBadFrame_ok) return take(result.ok);
    throw std::invalid_argument(result.failed == shotfinder_BadFrame_stride_too_small
                                    ? "the stride is less than 3 bytes for each pixel of a row"
                                    : "the frame's size doesn't match its height and stride");
  }

  // Ends the film, and returns the rest of its segments. A later call throws std::logic_error.
  std::vector<Segment> finish() {
    shotfinder_SegmentList rest;
    finder_.check(shotfinder_try_Finder_finish(finder_.heap(), {finder_.value()}, &rest));
    auto segments = take(rest);
    finder_.end();
    return segments;
  }

 private:
  std::vector<Segment> take(shotfinder_SegmentList &list) {
    std::vector<Segment> segments;
    for (size_t i = 0; i < list.size; i++) {
      const shotfinder_Segment &found = list.data[i];
      segments.push_back({Kind(found.kind), found.start, found.end, std::nullopt});
      if (found.representative.is_some) segments.back().representative = found.representative.value;
    }
    finder_.check(shotfinder_try_drop_SegmentList(finder_.heap(), &list));
    return segments;
  }

  detail::Handle<shotfinder_Finder> finder_{"this Finder has ended"};
};

#pragma GCC diagnostic pop

}  // namespace shots
