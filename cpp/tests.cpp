// Checks that every answer and refusal reaches C++ intact. The rules have their tests in Stet.
#undef NDEBUG
#include <cassert>
#include <cmath>
#include <cstdio>
#include <thread>

#include "stroke_coach.hpp"

using namespace stroke_coach;

static const Stroke across = {{0.12, 0.48}, {0.88, 0.48}};
static const Stroke down = {{0.50, 0.10}, {0.50, 0.92}};
static const Stroke up = {{0.50, 0.92}, {0.50, 0.10}};
static const Stroke arch = {{0.14, 0.60}, {0.50, 0.30}, {0.86, 0.60}};
static const Stroke stray = {{0.05, 0.05}, {0.15, 0.15}};

template <class Call>
static std::string error_from(Call call) {
  try {
    call();
  } catch (const Error &error) {
    return error.what();
  }
  return "no error";
}

static void mistakes_raise_the_help_until_the_coach_moves_on() {
  auto practice = Practice::start(Character({across, down}), Help::unaided);
  assert(practice.prompt()->stroke == 0 && practice.prompt()->help == Help::unaided);

  Feedback f = practice.attempt(down);
  assert(f.verdict == Verdict::wrong_order && f.matched == 1 && f.action == Action::hint);
  assert(f.next->stroke == 0 && f.next->help == Help::start_point && !f.fill_in);
  f = practice.attempt(up);
  assert(f.verdict == Verdict::wrong_direction && f.matched == 1 && f.next->help == Help::outline);
  f = practice.attempt(arch);
  assert(f.verdict == Verdict::wrong_shape && f.matched == 0 && f.action == Action::demonstrate);
  assert(f.next->help == Help::demonstration);

  for (int i = 0; i < stroke_coach_demonstration_tries; i++) f = practice.attempt(stray);
  assert(f.verdict == Verdict::unrecognized && !f.matched);
  assert(f.action == Action::move_on && f.fill_in == 0 && f.next->stroke == 1);

  f = practice.attempt(down);
  assert(f.verdict == Verdict::correct && f.matched == 1 && f.action == Action::accept && !f.next);
  assert(practice.credited() == Order{1});
  assert((practice.help_levels() == std::vector{Help::demonstration, Help::unaided}));
}

static void a_listed_order_passes_and_earns_less_help() {
  Character ten({across, down}, {{1, 0}});
  auto practice = Practice::resume(ten, {Help::outline, Help::demonstration});
  practice.attempt(down);
  practice.attempt(across);
  assert((practice.credited() == Order{1, 0}));
  assert((practice.help_levels() == std::vector{Help::start_point, Help::outline}));

  practice.start_again();
  assert(practice.credited().empty() && practice.prompt()->help == Help::start_point);
}

static void bad_input_throws() {
  assert(error_from([] { Character(std::vector<Stroke>{}); }) == "the character has no strokes");
  assert(error_from([] { Character({across, {{10, 20}, {300, 20}}}); }) ==
         "stroke 1 has a point outside 0 to 1");
  assert(error_from([] { Character({across, {}}); }) == "stroke 1 is too short to have a direction");
  assert(error_from([] { Character({across, down, up}); }) == "stroke 2 lies on an earlier one");
  assert(error_from([] { Character({across, down}, {{1, -1}}); }) ==
         "order 0 must list every stroke once");
  assert(error_from([] { Character({across, down}, {{1, 0}, {0, 0}}); }) ==
         "order 1 must list every stroke once");

  Character one({across});
  assert(error_from([&] { Practice::resume(one, {}); }) ==
         "there must be one help level for each stroke");
  assert(error_from([&] { Practice::resume(one, {Help(4)}); }) == "unknown help level");
  assert(error_from([&] { Practice::start(one, Help(255)); }) == "unknown help level");

  auto practice = Practice::start(one, Help::unaided);
  assert(error_from([&] { practice.attempt({}); }) == "the stroke has no points");
  assert(error_from([&] { practice.attempt({{NAN, 0.5}}); }) ==
         "the stroke has a point that isn't finite");
  assert(practice.prompt()->help == Help::unaided);
  practice.attempt(across);
  assert(error_from([&] { practice.attempt(across); }) == "the character is already finished");
}

static bool is_near(double a, double b) { return std::abs(a - b) < 1e-9; }

static bool is_near(const Placing &a, const Placing &b) {
  return is_near(a.size, b.size) && is_near(a.right, b.right) && is_near(a.down, b.down);
}

static Stroke written_at(const Placing &at, Stroke stroke) {
  for (Point &point : stroke) {
    point = {0.5 + at.size * (point.x - 0.5) + at.right, 0.5 + at.size * (point.y - 0.5) + at.down};
  }
  return stroke;
}

static void a_placing_is_followed_and_carried_to_another_character() {
  auto practice = Practice::start_following(Character({across, down}), Help::outline);
  assert(is_near(practice.placing(), {1, 0, 0}) && practice.prompt()->help == Help::outline);

  Placing childs{0.75, -0.06, -0.07};
  practice.attempt(written_at(childs, across));
  assert(practice.remarks().empty());
  practice.attempt(written_at(childs, down));
  assert(is_near(practice.placing(), childs));
  assert((practice.remarks() == std::vector{Remark::small, Remark::left, Remark::high}));

  auto next = Practice::resume_following(Character({across}), {Help::outline}, practice.placing());
  assert(is_near(next.placing(), childs) && next.prompt()->help == Help::outline);

  next.start_again_at({0.5, 0.4, 0.1});
  assert(is_near(next.placing(), {0.6, 0.272, 0.1}));
  Stroke shown = next.placed_stroke(0);
  assert(shown.size() == 2 && is_near(shown[0].x, 0.544) && is_near(shown[0].y, 0.588));
  assert(next.attempt(shown).verdict == Verdict::correct);
  assert((next.remarks() == std::vector{Remark::small, Remark::right, Remark::low}));

  next.start_again();
  assert(is_near(next.placing(), {1, 0, 0}) && next.remarks().empty());
}

static void a_bad_placing_or_stroke_number_throws() {
  Character one({across});
  assert(error_from([&] { Practice::start_following(one, Help::unaided, {1, INFINITY, 0}); }) ==
         "the placing isn't finite");
  assert(error_from([&] { Practice::start_following(one, Help(4)); }) == "unknown help level");
  assert(error_from([&] { Practice::resume_following(one, {Help(4)}); }) == "unknown help level");
  assert(error_from([&] { Practice::resume_following(one, {}); }) ==
         "there must be one help level for each stroke");
  assert(error_from([&] { Practice::start(one, Help::unaided).start_again_at({}); }) ==
         "the practice isn't following the child's placing");

  auto practice = Practice::start_following(one, Help::unaided, {0.7, 0, 0});
  assert(error_from([&] { practice.start_again_at({NAN, 0, 0}); }) == "the placing isn't finite");
  assert(error_from([&] { practice.placed_stroke(1); }) == "the character has no such stroke");
  assert(error_from([&] { practice.placed_stroke(-1); }) == "the character has no such stroke");
  assert(is_near(practice.placing(), {0.7, 0, 0}));
}

static void a_stroke_is_taken_back() {
  auto practice = Practice::start_following(Character({across, down}, {{1, 0}}), Help::outline);
  practice.attempt(written_at({0.65, 0, 0}, down));
  assert(practice.placing().size < 0.8);

  TakenBack taken = practice.take_back();
  assert(taken.stroke == 1 && taken.next.stroke == 0 && taken.next.help == Help::outline);
  assert(practice.credited().empty() && practice.placing().size == 1);
}

static std::optional<CannotTakeBack::Reason> refusal_to_take_back(Practice &practice) {
  try {
    practice.take_back();
  } catch (const CannotTakeBack &error) {
    return error.reason;
  }
  return std::nullopt;
}

static void the_refusals_to_take_back_are_told_apart() {
  auto practice = Practice::start(Character({across, down}), Help::unaided);
  assert(refusal_to_take_back(practice) == CannotTakeBack::Reason::cell_empty);
  assert(error_from([&] { practice.take_back(); }) == "the cell is empty");

  for (int i = 0; i < 6; i++) practice.attempt(stray);
  assert(refusal_to_take_back(practice) == CannotTakeBack::Reason::filled_in);
  assert(error_from([&] { practice.take_back(); }) == "the last stroke was filled in");
  assert(practice.prompt()->stroke == 1);
}

static void a_practice_can_be_moved() {
  Character ten({across, down});
  std::vector<Practice> pupils;
  for (int i = 0; i < 9; i++) pupils.push_back(Practice::start(ten, Help::outline));
  pupils[8].attempt(across);
  pupils[0] = std::move(pupils[8]);
  assert(pupils[0].credited() == Order{0} && pupils[1].credited().empty());
}

// This works today, but isn't promised, as stroke_coach.hpp says.
static void pupils_on_several_threads_share_a_character() {
  const Character ten({across, down});
  std::vector<std::thread> pupils;
  for (int i = 0; i < 4; i++) {
    pupils.emplace_back([&] {
      for (int round = 0; round < 500; round++) {
        auto practice = Practice::start(ten, Help::unaided);
        assert(practice.attempt(down).verdict == Verdict::wrong_order);
        practice.attempt(across);
        practice.attempt(down);
        assert((practice.credited() == Order{0, 1}));
      }
    });
  }
  for (auto &pupil : pupils) pupil.join();
}

// The most elaborate characters have about 64 strokes. Each stroke here has as many points as a
// 1 kHz pen reports in 20 seconds.
static void a_very_large_character_is_finished_and_taken_back() {
  std::vector<Stroke> strokes(64);
  Order backwards;
  for (int i = 0; i < 64; i++) {
    for (int at = 0; at < 20000; at++) {
      strokes[i].push_back({0.02 + i % 4 * 0.25 + at * 1e-5, 0.05 + i / 4 * 0.06});
    }
    backwards.push_back(63 - i);
  }

  Character character(strokes, {backwards});
  auto practice = Practice::start(character, Help::unaided);
  for (StrokeNumber i : backwards) practice.attempt(strokes[i]);
  assert(practice.credited() == backwards && !practice.prompt());

  auto followed = Practice::start_following(character, Help::unaided, {0.7, 0.1, 0});
  for (StrokeNumber i : backwards) followed.attempt(followed.placed_stroke(i));
  assert(followed.credited() == backwards && is_near(followed.placing(), {0.7, 0.1, 0}));

  for (StrokeNumber i = 0; i < 64; i++) assert(followed.take_back().stroke == i);
  assert(refusal_to_take_back(followed) == CannotTakeBack::Reason::cell_empty);
}

int main() {
  mistakes_raise_the_help_until_the_coach_moves_on();
  a_listed_order_passes_and_earns_less_help();
  bad_input_throws();
  a_placing_is_followed_and_carried_to_another_character();
  a_bad_placing_or_stroke_number_throws();
  a_stroke_is_taken_back();
  the_refusals_to_take_back_are_told_apart();
  a_practice_can_be_moved();
  pupils_on_several_threads_share_a_character();
  a_very_large_character_is_finished_and_taken_back();
  std::puts("The C++ tests passed.");
}
