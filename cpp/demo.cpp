// Plays a pupil's first lesson on 火 (fire). An application would take the strokes from its pen,
// and draw each prompt where this prints it.
#include <iostream>

#include "stroke_coach.hpp"

using namespace stroke_coach;

static const char *const names[] = {"left dot", "right dot", "long sweep", "last sweep"};

static void show(const std::optional<Prompt> &prompt) {
  if (!prompt) {
    std::cout << "  coach: finished\n";
    return;
  }

  const char *name = names[prompt->stroke];
  switch (prompt->help) {
    case Help::unaided: std::cout << "  coach waits\n"; break;
    case Help::start_point: std::cout << "  coach marks the start of the " << name << "\n"; break;
    case Help::outline: std::cout << "  coach outlines the " << name << "\n"; break;
    case Help::demonstration: std::cout << "  coach demonstrates the " << name << "\n"; break;
  }
}

static const char *describe(Verdict verdict) {
  switch (verdict) {
    case Verdict::correct: return "correct";
    case Verdict::wrong_order: return "out of turn";
    case Verdict::wrong_direction: return "backwards";
    case Verdict::wrong_shape: return "the wrong shape";
    case Verdict::unrecognized: break;
  }
  return "unrecognized";
}

static void play_round(const char *title, Practice &practice, const std::vector<Stroke> &drawn) {
  std::cout << title << "\n";
  show(practice.prompt());
  for (const Stroke &points : drawn) {
    Feedback feedback = practice.attempt(points);
    std::cout << "  pupil's " << (feedback.matched ? names[*feedback.matched] : "stroke") << " is "
              << describe(feedback.verdict) << "\n";
    if (feedback.fill_in) std::cout << "  coach fills in the " << names[*feedback.fill_in] << "\n";
    show(feedback.next);
  }
  std::cout << "  " << practice.credited().size() << " of 4 strokes credited\n";
}

int main() {
  // The teacher teaches both dots first, but also accepts left to right.
  Character fire({{{0.22, 0.35}, {0.29, 0.52}},
                  {{0.78, 0.30}, {0.66, 0.47}},
                  {{0.49, 0.10}, {0.48, 0.50}, {0.38, 0.74}, {0.14, 0.90}},
                  {{0.50, 0.52}, {0.64, 0.75}, {0.88, 0.89}}},
                 {{0, 2, 1, 3}});

  Stroke left_dot = {{0.20, 0.38}, {0.24, 0.45}, {0.29, 0.55}};
  Stroke right_dot = {{0.80, 0.33}, {0.75, 0.41}, {0.67, 0.49}};
  Stroke long_sweep = {{0.52, 0.13}, {0.51, 0.46}, {0.42, 0.72}, {0.18, 0.88}};
  Stroke last_sweep = {{0.53, 0.55}, {0.68, 0.76}, {0.86, 0.86}};
  Stroke upward_dot(right_dot.rbegin(), right_dot.rend());
  Stroke square_sweep = {{0.52, 0.54}, {0.52, 0.88}, {0.88, 0.88}};

  auto practice = Practice::start(fire, Help::start_point);
  play_round("Round 1", practice,
             {long_sweep, left_dot, upward_dot, upward_dot, right_dot, long_sweep, square_sweep,
              square_sweep, square_sweep, square_sweep, square_sweep});

  practice.start_again();
  play_round("Round 2, in the other order", practice, {left_dot, long_sweep, right_dot, last_sweep});

  practice.start_again();
  play_round("Round 3", practice, {left_dot, right_dot, long_sweep, last_sweep});
}
