// A C++17 wrapper for the library's C header. It frees what it owns, and reports errors by throwing.
#pragma once

#include <cstdint>
#include <memory>
#include <optional>
#include <stdexcept>
#include <string>
#include <vector>

#include "shotfinder.h"

namespace shots {

using Settings = shotfinder_Settings;

// Each fade and dissolve takes Settings::margin frames from the shot on each side, from 0 up to this.
constexpr int64_t max_margin = shotfinder_max_margin;

// The usual settings for a film. Throws std::invalid_argument if a number is out of range.
inline Settings settings_for(uint16_t width, uint16_t height, double frames_per_second) {
  Settings settings;
  if (shotfinder_try_Settings_new(nullptr, width, height, frames_per_second, &settings) != shotfinder_RETURNED) {
    throw std::invalid_argument(shotfinder_stopped());
  }
  return settings;
}

enum class Kind {
  shot = shotfinder_Kind_shot,
  cut = shotfinder_Kind_cut,
  fade = shotfinder_Kind_fade,
  dissolve = shotfinder_Kind_dissolve,
};

inline const char *name(Kind kind) {
  switch (kind) {
    case Kind::shot: return "shot";
    case Kind::cut: return "cut";
    case Kind::fade: return "fade";
    case Kind::dissolve: return "dissolve";
  }
  throw std::invalid_argument("not a kind of segment");
}

// The frames from `start` up to but not including `end`, counted from 0. A cut has none.
struct Segment {
  Kind kind;
  int64_t start;
  int64_t end;
  std::optional<int64_t> representative;  // Every shot has one, and no transition does.
};

struct ListOptions {
  std::string clip;                   // The name of the film's file.
  double frames_per_second = 0;       // Such as 25, 29.97 or 30000.0 / 1001.
  std::string start = "00:00:00:00";  // The first frame's. A semicolon before its frames asks for drop frame.
  bool shots_only = false;            // Leaves out fades and dissolves, and closes the gaps.
};

// Some text to add to the end of one edit list. Lists are numbered from 1.
struct Piece {
  int64_t list;
  std::string text;
};

namespace detail {

// Owns one of the library's values, and the heap that it lives in.
template <typename Value>
class Handle {
 public:
  // `ended` is the message for a call that comes after the value is gone.
  explicit Handle(const char *ended) : ended_(ended) {}

  shotfinder_Heap *heap() { return &live_state().heap; }
  Value *value() { return &live_state().value; }
  void end() { state_.reset(); }

  // A call that stops, as it does if memory runs out, loses the value.
  void check(shotfinder_TryStatus status) {
    if (status == shotfinder_RETURNED) return;
    std::runtime_error error(shotfinder_stopped());
    end();
    throw error;
  }

 private:
  // All that the library allocates is in the heap, so freeing that frees the value.
  struct State {
    shotfinder_Heap heap{};
    Value value;
    ~State() { shotfinder_free_heap(&heap); }
  };

  State &live_state() {
    if (!state_) throw std::logic_error(ended_);
    return *state_;
  }

  const char *ended_;
  std::unique_ptr<State> state_ = std::make_unique<State>();
};

}  // namespace detail

// The C header hides its types from other shared objects, which is harmless in a private member.
#pragma GCC diagnostic push
#pragma GCC diagnostic ignored "-Wattributes"

// Divides one film. Use each Finder from one thread at a time.
class Finder {
 public:
  // Throws std::invalid_argument if a setting is out of range.
  explicit Finder(const Settings &settings) {
    auto status = shotfinder_try_Finder_new(finder_.heap(), &settings, finder_.value());
    if (status == shotfinder_PANICKED) throw std::invalid_argument(shotfinder_stopped());
    finder_.check(status);
  }

  // Takes the next frame, as rows of RGB bytes that start `stride` bytes apart, and returns the
  // segments that are now certain. If the frame doesn't match the settings, this throws
  // std::invalid_argument, and the Finder is as it was.
  std::vector<Segment> push(const uint8_t *pixels, size_t size, uint32_t stride) {
    shotfinder_SegmentListOrBadFrame result;
    finder_.check(shotfinder_try_Finder_push(finder_.heap(), finder_.value(), {pixels, size}, stride, &result));
    if (result.kind == shotfinder_SegmentListOrBadFrame_ok) return take(result.ok);
    throw std::invalid_argument(result.failed == shotfinder_BadFrame_stride_too_small
                                    ? "the stride is less than 3 bytes for each pixel of a row"
                                    : "the frame's size doesn't match its height and stride");
  }

  // Ends the film, and returns the rest of its segments. A later call throws std::logic_error.
  std::vector<Segment> finish() {
    shotfinder_SegmentList rest;
    finder_.check(shotfinder_try_Finder_finish(finder_.heap(), {finder_.value()}, &rest));
    auto segments = take(rest);
    finder_.end();
    return segments;
  }

 private:
  std::vector<Segment> take(shotfinder_SegmentList &list) {
    std::vector<Segment> segments;
    for (size_t i = 0; i < list.size; i++) {
      const shotfinder_Segment &found = list.data[i];
      segments.push_back({Kind(found.kind), found.start, found.end, std::nullopt});
      if (found.representative.is_some) segments.back().representative = found.representative.value;
    }
    finder_.check(shotfinder_try_drop_SegmentList(finder_.heap(), &list));
    return segments;
  }

  detail::Handle<shotfinder_Finder> finder_{"this Finder has ended"};
};

// Makes one film's CMX 3600 edit lists. Their text is the `opening`, and then each piece that `add`
// returns. Use each EditLists from one thread at a time.
class EditLists {
 public:
  // Throws std::invalid_argument if the clip's name, the rate or the start won't do.
  explicit EditLists(const ListOptions &options) {
    shotfinder_EditListsOrBadOption result;
    lists_.check(shotfinder_try_EditLists_new(lists_.heap(), bytes(options.clip), options.frames_per_second,
                                              bytes(options.start), options.shots_only, &result));
    if (result.kind != shotfinder_EditListsOrBadOption_ok) refuse_option(result.failed);
    *lists_.value() = result.ok;
  }

  // The first list's heading, which is all that there is if the film has no events.
  Piece opening() {
    shotfinder_Piece piece;
    lists_.check(shotfinder_try_EditLists_opening(lists_.heap(), lists_.value(), &piece));
    return take(piece);
  }

  // Takes the next segment, and returns its event if it has one, after a heading if that starts
  // another list. Throws std::invalid_argument if the segment doesn't start where the last ended or
  // couldn't exist, and std::out_of_range if its event would reach midnight. Nothing then changes.
  std::optional<Piece> add(const Segment &segment) {
    name(segment.kind);  // This refuses an unknown kind, which would cost the library its lists.
    shotfinder_Segment given{};
    given.kind = shotfinder_Kind(segment.kind);
    given.start = segment.start;
    given.end = segment.end;
    if (segment.representative) given.representative = {true, *segment.representative};

    shotfinder_PieceOrNoneOrBadSegment result;
    lists_.check(shotfinder_try_EditLists_add(lists_.heap(), lists_.value(), &given, &result));
    if (result.kind != shotfinder_PieceOrNoneOrBadSegment_ok) refuse_segment(result.failed);
    if (!result.ok.is_some) return std::nullopt;
    return take(result.ok.value);
  }

 private:
  static shotfinder_Bytes bytes(const std::string &text) {
    return {reinterpret_cast<const uint8_t *>(text.data()), text.size()};
  }

  [[noreturn]] static void refuse_option(shotfinder_BadOption reason) {
    switch (reason) {
      case shotfinder_BadOption_clip_name:
        throw std::invalid_argument("a clip's name can't be empty, or have a slash or a control character");
      case shotfinder_BadOption_rate:
        throw std::invalid_argument("an edit list's rate has to be 23.976, 24, 25, 29.97, 30, 48, 50, 59.94 or 60");
      case shotfinder_BadOption_malformed_start:
        throw std::invalid_argument("the start has to be four fields of two digits, such as 10:00:00:00");
      case shotfinder_BadOption_no_drop_frame:
        throw std::invalid_argument("a semicolon in the start asks for drop frame, which is only for 29.97 and 59.94");
      case shotfinder_BadOption_no_such_start:
        throw std::invalid_argument("no frame has the start's timecode at this rate");
    }
    throw std::logic_error("not a reason to refuse an option");
  }

  [[noreturn]] static void refuse_segment(shotfinder_BadSegment reason) {
    switch (reason) {
      case shotfinder_BadSegment_out_of_order:
        throw std::invalid_argument("a segment has to start where the last one ended, and the first at 0");
      case shotfinder_BadSegment_impossible:
        throw std::invalid_argument("no segment of this kind could have these frames and this representative");
      case shotfinder_BadSegment_past_midnight:
        throw std::out_of_range("an event would end at 24:00:00:00 or later, and timecodes never wrap");
    }
    throw std::logic_error("not a reason to refuse a segment");
  }

  Piece take(shotfinder_Piece &made) {
    Piece piece{made.list, std::string(made.text.data, made.text.data + made.text.size)};
    lists_.check(shotfinder_try_drop_Piece(lists_.heap(), &made));
    return piece;
  }

  detail::Handle<shotfinder_EditLists> lists_{"these EditLists have ended"};
};

#pragma GCC diagnostic pop

}  // namespace shots
