// The C++17 interface: classes that free themselves, over the generated C header.
//
// Points are fractions of the square cell that a character is written in, from (0, 0) at its top
// left to (1, 1) at its bottom right. Strokes are numbered from 0, in the teacher's standard order.
#pragma once

#include <cstdint>
#include <optional>
#include <stdexcept>
#include <string>
#include <utility>
#include <vector>

// The C header hides its types by default, and GCC then warns about any class that holds one.
#pragma push_macro("STET_HIDES_NOTHING")
#undef STET_HIDES_NOTHING
#define STET_HIDES_NOTHING
#include "stroke_coach.h"
#pragma pop_macro("STET_HIDES_NOTHING")

namespace stroke_coach {

using Point = stroke_coach_Point;
using Stroke = std::vector<Point>;
using StrokeNumber = std::int64_t;
using Order = std::vector<StrokeNumber>;

// stroke_coach.h says what each of these cases means.
enum class Help : std::uint8_t {
  unaided = stroke_coach_Help_unaided,
  start_point = stroke_coach_Help_start_point,
  outline = stroke_coach_Help_outline,
  demonstration = stroke_coach_Help_demonstration,
};

enum class Verdict : std::uint8_t {
  correct = stroke_coach_Verdict_correct,
  wrong_order = stroke_coach_Verdict_wrong_order,
  wrong_direction = stroke_coach_Verdict_wrong_direction,
  wrong_shape = stroke_coach_Verdict_wrong_shape,
  unrecognized = stroke_coach_Verdict_unrecognized,
};

enum class Action : std::uint8_t {
  accept = stroke_coach_Action_accept,
  hint = stroke_coach_Action_hint,
  demonstrate = stroke_coach_Action_demonstrate,
  move_on = stroke_coach_Action_move_on,
};

enum class Remark : std::uint8_t {
  small = stroke_coach_Remark_small,
  left = stroke_coach_Remark_left,
  right = stroke_coach_Remark_right,
  high = stroke_coach_Remark_high,
  low = stroke_coach_Remark_low,
};

// The whole character is scaled by `size` about the cell's center, and then moved right and down by
// these fractions of the cell. The default is the teacher's placing.
struct Placing {
  double size = 1;
  double right = 0;
  double down = 0;
};

struct Prompt {
  StrokeNumber stroke;
  Help help;
};

struct Feedback {
  Verdict verdict;
  std::optional<StrokeNumber> matched;  // The model that was attempted, unless it's unrecognized.
  Action action;
  std::optional<StrokeNumber> fill_in;  // The model to fill in, if the action is move_on.
  std::optional<Prompt> next;           // This is empty once the character is finished.
};

struct TakenBack {
  StrokeNumber stroke;  // The model whose ink to erase.
  Prompt next;
};

// Thrown for input that the library refuses. The call has changed nothing.
struct Error : std::invalid_argument {
  using std::invalid_argument::invalid_argument;
};

// The Error that take_back() throws.
struct CannotTakeBack : Error {
  enum class Reason : std::uint8_t {
    cell_empty = stroke_coach_TakeBackRefusal_cell_empty,
    filled_in = stroke_coach_TakeBackRefusal_filled_in,
  };

  explicit CannotTakeBack(Reason why)
      : Error(why == Reason::cell_empty ? "the cell is empty" : "the last stroke was filled in"),
        reason(why) {}

  Reason reason;
};

namespace detail {

inline void drop(stroke_coach_Character *raw) { stroke_coach_drop_Character(raw); }
inline void drop(stroke_coach_Practice *raw) { stroke_coach_drop_Practice(raw); }
inline void drop(stroke_coach_IntList *raw) { stroke_coach_drop_IntList(raw); }
inline void drop(stroke_coach_HelpList *raw) { stroke_coach_drop_HelpList(raw); }
inline void drop(stroke_coach_PointList *raw) { stroke_coach_drop_PointList(raw); }
inline void drop(stroke_coach_RemarkList *raw) { stroke_coach_drop_RemarkList(raw); }

// Owns a value that the library made. One that has been moved from throws if it's used.
template <class Raw>
class Handle {
 public:
  explicit Handle(Raw raw) : raw_(raw) {}
  Handle(Handle &&other) noexcept : raw_(std::exchange(other.raw_, std::nullopt)) {}
  Handle &operator=(Handle other) noexcept {
    raw_.swap(other.raw_);
    return *this;
  }
  ~Handle() {
    if (raw_) drop(&*raw_);
  }

  Raw *get() { return &raw_.value(); }
  const Raw *get() const { return &raw_.value(); }

 private:
  std::optional<Raw> raw_;
};

// Lends vectors to the library. It only reads a list whose capacity is 0, so the cast is safe.
template <class List, class Item>
std::vector<List> lend(const std::vector<std::vector<Item>> &vectors) {
  std::vector<List> lists;
  for (const auto &items : vectors) {
    lists.push_back({const_cast<Item *>(items.data()), items.size(), 0});
  }
  return lists;
}

inline Error error_of(const stroke_coach_BadCharacter &bad) {
  using std::to_string;
  switch (bad.kind) {
    case stroke_coach_BadCharacter_no_strokes:
      return Error("the character has no strokes");
    case stroke_coach_BadCharacter_outside_cell:
      return Error("stroke " + to_string(bad.outside_cell) + " has a point outside 0 to 1");
    case stroke_coach_BadCharacter_too_short:
      return Error("stroke " + to_string(bad.too_short) + " is too short to have a direction");
    case stroke_coach_BadCharacter_repeated_stroke:
      return Error("stroke " + to_string(bad.repeated_stroke) + " lies on an earlier one");
    case stroke_coach_BadCharacter_incomplete_order:
      return Error("order " + to_string(bad.incomplete_order) + " must list every stroke once");
  }
  throw std::logic_error("stroke_coach.hpp is older than the library");
}

inline Error error_of(stroke_coach_Refusal refusal) {
  switch (refusal) {
    case stroke_coach_Refusal_finished:
      return Error("the character is already finished");
    case stroke_coach_Refusal_no_points:
      return Error("the stroke has no points");
    case stroke_coach_Refusal_not_finite:
      return Error("the stroke has a point that isn't finite");
    case stroke_coach_Refusal_wrong_level_count:
      return Error("there must be one help level for each stroke");
    case stroke_coach_Refusal_not_following:
      return Error("the practice isn't following the child's placing");
    case stroke_coach_Refusal_placing_not_finite:
      return Error("the placing isn't finite");
    case stroke_coach_Refusal_no_such_stroke:
      return Error("the character has no such stroke");
  }
  throw std::logic_error("stroke_coach.hpp is older than the library");
}

// A level may come from a damaged save, and the C interface would abort on one that's unknown.
inline stroke_coach_Help checked(Help help) {
  if (help > Help::demonstration) throw Error("unknown help level");
  return static_cast<stroke_coach_Help>(help);
}

inline std::vector<stroke_coach_Help> checked(const std::vector<Help> &levels) {
  std::vector<stroke_coach_Help> raw;
  for (Help level : levels) raw.push_back(checked(level));
  return raw;
}

inline stroke_coach_Placing raw_of(const Placing &placing) {
  stroke_coach_Placing raw{};
  raw.size = placing.size;
  raw.right = placing.right;
  raw.down = placing.down;
  return raw;
}

inline std::optional<Prompt> prompt_of(const stroke_coach_PromptOrNone &prompt) {
  if (!prompt.is_some) return std::nullopt;
  return Prompt{prompt.value.stroke, static_cast<Help>(prompt.value.help)};
}

inline std::optional<StrokeNumber> stroke_of(const stroke_coach_Verdict &verdict) {
  switch (static_cast<Verdict>(verdict.kind)) {
    case Verdict::correct: return verdict.correct;
    case Verdict::wrong_order: return verdict.wrong_order;
    case Verdict::wrong_direction: return verdict.wrong_direction;
    case Verdict::wrong_shape: return verdict.wrong_shape;
    case Verdict::unrecognized: break;
  }
  return std::nullopt;
}

}  // namespace detail

// The teacher's model of a character. The order of `strokes` is always acceptable.
class Character {
 public:
  explicit Character(const std::vector<Stroke> &strokes,
                     const std::vector<Order> &other_orders = {})
      : handle_(make(strokes, other_orders)) {}

 private:
  friend class Practice;

  static stroke_coach_Character make(const std::vector<Stroke> &strokes,
                                     const std::vector<Order> &other_orders) {
    auto models = detail::lend<stroke_coach_PointList>(strokes);
    auto orders = detail::lend<stroke_coach_IntList>(other_orders);
    auto made = stroke_coach_Character_new({models.data(), models.size()},
                                           {orders.data(), orders.size()});
    if (made.kind != stroke_coach_CharacterOrBadCharacter_ok) throw detail::error_of(made.failed);
    return made.ok;
  }

  detail::Handle<stroke_coach_Character> handle_;
};

// One child's practice of one character. It may outlive the Character that it was made from.
//
// A Character and all the Practices that are made from it share data, and `stet doc C-API` rules
// out using such handles on two threads at once. Sharing a Character among threads is tested, but
// not promised. So give each thread its own Character, or use one with its Practices from one
// thread at a time.
class Practice {
 public:
  // Begins with the same help for every stroke.
  static Practice start(const Character &character, Help help) {
    stroke_coach_Practice raw;
    stroke_coach_Practice_new(character.handle_.get(), detail::checked(help), &raw);
    return Practice(raw);
  }

  // Begins a round from what help_levels() returned in an earlier lesson.
  static Practice resume(const Character &character, const std::vector<Help> &levels) {
    auto raw = detail::checked(levels);
    return from(stroke_coach_Practice_resume(character.handle_.get(), {raw.data(), raw.size()}));
  }

  // Like start(), but follows the child's own placing. The round opens as in start_again_at().
  static Practice start_following(const Character &character, Help help,
                                  const Placing &opening = {}) {
    auto at = detail::raw_of(opening);
    return from(
        stroke_coach_Practice_new_following(character.handle_.get(), detail::checked(help), &at));
  }

  // Like resume(), but follows the child's own placing. The round opens as in start_again_at().
  static Practice resume_following(const Character &character, const std::vector<Help> &levels,
                                   const Placing &opening = {}) {
    auto raw = detail::checked(levels);
    auto at = detail::raw_of(opening);
    return from(stroke_coach_Practice_resume_following(character.handle_.get(),
                                                       {raw.data(), raw.size()}, &at));
  }

  // What to ask for now. It's empty once the character is finished.
  std::optional<Prompt> prompt() const {
    return detail::prompt_of(stroke_coach_Practice_prompt(handle_.get()));
  }

  // Judges the pen's points, from touching the display to leaving it.
  Feedback attempt(const Stroke &points) {
    auto answer = stroke_coach_Practice_attempt(handle_.get(), {points.data(), points.size()});
    if (answer.kind != stroke_coach_FeedbackOrRefusal_ok) throw detail::error_of(answer.failed);

    const stroke_coach_Feedback &raw = answer.ok;
    Feedback feedback{static_cast<Verdict>(raw.verdict.kind), detail::stroke_of(raw.verdict),
                      static_cast<Action>(raw.action.kind), std::nullopt,
                      detail::prompt_of(raw.next)};
    if (feedback.action == Action::move_on) feedback.fill_in = raw.action.move_on;
    return feedback;
  }

  // Rubs out the last accepted stroke, with its credit, and begins a new turn at the placing from
  // before it. Throws CannotTakeBack if the cell is empty, or its last stroke was filled in.
  TakenBack take_back() {
    auto answer = stroke_coach_Practice_take_back(handle_.get());
    if (answer.kind != stroke_coach_TakenBackOrTakeBackRefusal_ok) {
      throw CannotTakeBack(static_cast<CannotTakeBack::Reason>(answer.failed));
    }
    return {answer.ok.stroke, {answer.ok.next.stroke, static_cast<Help>(answer.ok.next.help)}};
  }

  // Begins another round on an empty cell, with the help that the child has earned. It opens
  // at the teacher's placing.
  void start_again() { stroke_coach_Practice_start_again(handle_.get()); }

  // Begins another round at `opening`, once that's been brought into range and into the cell. The
  // practice has to be following.
  void start_again_at(const Placing &opening) {
    auto at = detail::raw_of(opening);
    auto answer = stroke_coach_Practice_start_again_at(handle_.get(), &at);
    if (answer.kind != stroke_coach_NothingOrRefusal_ok) throw detail::error_of(answer.failed);
  }

  // How large the character is now taken to be, and where.
  Placing placing() const {
    stroke_coach_Placing raw = stroke_coach_Practice_placing(handle_.get());
    return {raw.size, raw.right, raw.down};
  }

  // A model stroke's points as they're now placed, for a hint, a demonstration or a fill-in.
  Stroke placed_stroke(StrokeNumber stroke) const {
    auto answer = stroke_coach_Practice_placed_stroke(handle_.get(), stroke);
    if (answer.kind != stroke_coach_PointListOrRefusal_ok) throw detail::error_of(answer.failed);
    detail::Handle<stroke_coach_PointList> list(answer.ok);
    return Stroke(list.get()->data, list.get()->data + list.get()->size);
  }

  // Remarks on the final placing. There are none before the end, or if no stroke was credited.
  std::vector<Remark> remarks() const {
    detail::Handle<stroke_coach_RemarkList> list(stroke_coach_Practice_remarks(handle_.get()));
    std::vector<Remark> found;
    for (std::size_t i = 0; i < list.get()->size; i++) {
      found.push_back(static_cast<Remark>(list.get()->data[i]));
    }
    return found;
  }

  // The strokes that the child has drawn correctly in this round and kept, in the order drawn.
  std::vector<StrokeNumber> credited() const {
    detail::Handle<stroke_coach_IntList> list(stroke_coach_Practice_credited(handle_.get()));
    return {list.get()->data, list.get()->data + list.get()->size};
  }

  // The help that each model stroke will next begin with.
  std::vector<Help> help_levels() const {
    detail::Handle<stroke_coach_HelpList> list(stroke_coach_Practice_help_levels(handle_.get()));
    std::vector<Help> levels;
    for (std::size_t i = 0; i < list.get()->size; i++) {
      levels.push_back(static_cast<Help>(list.get()->data[i]));
    }
    return levels;
  }

 private:
  explicit Practice(stroke_coach_Practice raw) : handle_(raw) {}

  static Practice from(const stroke_coach_PracticeOrRefusal &made) {
    if (made.kind != stroke_coach_PracticeOrRefusal_ok) throw detail::error_of(made.failed);
    return Practice(made.ok);
  }

  detail::Handle<stroke_coach_Practice> handle_;
};

}  // namespace stroke_coach
