// Saves edit lists in the current folder, as CLIP.1.edl, CLIP.2.edl and so on.
#pragma once

#include <fcntl.h>
#include <unistd.h>

#include <cerrno>
#include <cstring>
#include <string_view>
#include <utility>

#include "shot_finder.hpp"

// Each call throws std::runtime_error if a list can't be written. Earlier pieces then stay, whole.
class ListFiles {
 public:
  explicit ListFiles(std::string clip) : clip_(std::move(clip)) {}
  ListFiles(const ListFiles &) = delete;
  ListFiles &operator=(const ListFiles &) = delete;
  ~ListFiles() {
    if (file_ >= 0) ::close(file_);
  }

  void add(const shots::Piece &piece) {
    if (piece.list != list_) create(piece.list);
    for (std::string_view rest = piece.text; !rest.empty();) {
      const ssize_t written = ::write(file_, rest.data(), rest.size());
      if (written < 0) give_up_piece();
      rest.remove_prefix(written);
    }
    size_ += piece.text.size();
  }

  // Some file systems report a failed write only now.
  void close() {
    if (file_ >= 0 && ::close(std::exchange(file_, -1)) != 0) throw failure();
  }

 private:
  void create(int64_t list) {
    close();
    list_ = list;
    name_ = clip_ + "." + std::to_string(list) + ".edl";
    size_ = 0;

    // O_EXCL also refuses a link, wherever it leads.
    file_ = ::open(name_.c_str(), O_WRONLY | O_CREAT | O_EXCL, 0666);
    if (file_ >= 0) return;
    if (errno == EEXIST) throw std::runtime_error(name_ + " already exists, and won't be overwritten");
    throw failure();
  }

  // Takes back any part of a piece that was written, and the file too if that was its first.
  [[noreturn]] void give_up_piece() {
    const std::runtime_error error = failure();
    if ((size_ == 0 ? ::unlink(name_.c_str()) : ::ftruncate(file_, size_)) == 0) throw error;
    throw std::runtime_error(std::string(error.what()) + ", and it may end partway through an event");
  }

  std::runtime_error failure() const {
    const char *reason = std::strerror(errno);
    return std::runtime_error("can't write " + name_ + ": " + reason);
  }

  std::string clip_, name_;
  int64_t list_ = 0;
  int file_ = -1;
  off_t size_ = 0;  // The bytes of the whole pieces in the open list.
};
