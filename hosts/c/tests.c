// Tests what only the built library shows: bad values from C, and very long runs.
#include <stdio.h>
#include <stdlib.h>
#include "fractions.h"

#define EXPECT(condition) \
  do { \
    if (!(condition)) { \
      fprintf(stderr, "%s:%d: failed: %s\n", __FILE__, __LINE__, #condition); \
      exit(1); \
    } \
  } while (0)

enum { POLL = 20, TUBING = 300 };

// An order can run out just after a poll, and the pump then takes up to another poll to stop.
static const fractions_Settings settings = {
  .plumbing = {.tubing_volume = TUBING, .overrun_volume = 2 * POLL},
  .detection = {.threshold = 50, .valley_depth = 50, .max_drift = 10, .settle_volume = 100},
  .spike_width = 1,
  .max_unread_volume = 5 * POLL,
};

static const fractions_GradientPoint ramp[] = {{0, 0}, {100000000, 10000}};

static fractions_Director new_director(const fractions_Settings *chosen) {
  fractions_DirectorOrBadGradient made = fractions_Director_new(chosen, (fractions_GradientPointSlice){ramp, 2});
  EXPECT(made.kind == fractions_DirectorOrBadGradient_ok);
  return made.ok;
}

static bool is_accepted(fractions_NothingOrRefusal answer) { return answer.kind == fractions_NothingOrRefusal_ok; }

static bool is_refused(fractions_NothingOrRefusal answer, fractions_Refusal reason) {
  return answer.kind == fractions_NothingOrRefusal_failed && answer.failed == reason;
}

static void test_bad_settings(void) {
  fractions_DirectorOrBadGradient made;
  fractions_Settings bad = settings;
  bad.plumbing.tubing_volume = -1;
  EXPECT(fractions_try_Director_new(NULL, &bad, (fractions_GradientPointSlice){ramp, 2}, &made) != fractions_RETURNED);

  fractions_GradientPoint too_strong = {.volume = 0, .blend = 10001};
  fractions_GradientPointSlice points = {&too_strong, 1};
  EXPECT(fractions_try_Director_new(NULL, &settings, points, &made) != fractions_RETURNED);

  made = fractions_Director_new(&settings, (fractions_GradientPointSlice){NULL, 0});
  EXPECT(made.kind == fractions_DirectorOrBadGradient_failed && made.failed == fractions_BadGradient_empty);
}

static void test_extreme_reports(void) {
  fractions_Settings huge_overrun = settings;
  huge_overrun.plumbing.overrun_volume = fractions_max_volume / 10;
  fractions_Director director = new_director(&huge_overrun);
  EXPECT(is_refused(fractions_Director_report_volume(&director, INT64_MIN), fractions_Refusal_volume_went_back));
  EXPECT(is_refused(fractions_Director_report_volume(&director, INT64_MAX), fractions_Refusal_volume_too_large));
  EXPECT(is_refused(fractions_Director_load_rack(&director, 1, -1, 500), fractions_Refusal_unusable_rack));
  EXPECT(is_refused(fractions_Director_choose(&director, 3, 1, 1), fractions_Refusal_unknown_mode));
  EXPECT(is_refused(fractions_Director_choose(&director, INT64_MIN, 1, 1), fractions_Refusal_unknown_mode));
  EXPECT(is_refused(fractions_Director_choose(&director, fractions_Mode_collect_all, INT64_MIN, INT64_MAX),
                    fractions_Refusal_unusable_size));
  EXPECT(is_refused(fractions_Director_advance(&director, INT64_MIN), fractions_Refusal_volume_went_back));
  EXPECT(is_refused(fractions_Director_advance(&director, INT64_MAX), fractions_Refusal_volume_too_large));
  EXPECT(is_accepted(fractions_Director_load_rack(&director, INT64_MIN, INT64_MAX, fractions_max_volume)));

  for (int64_t tenth = 0; tenth <= 10; tenth++) {
    EXPECT(is_accepted(fractions_Director_report_volume(&director, tenth * (fractions_max_volume / 10))));
    fractions_Director_report_reading(&director, tenth % 4 < 2 ? INT32_MIN : INT32_MAX);
  }

  fractions_TubeMap map = fractions_Director_map(&director);
  EXPECT(map.pumped == fractions_max_volume);
  fractions_drop_TubeMap(&map);
  fractions_drop_Director(&director);
}

// In every 4 mL there are two overlapping triangles, and then solvent.
static int32_t triangles(int64_t volume) {
  int64_t first = 600 - llabs(volume % 4000 - 1000), second = 600 - llabs(volume % 4000 - 1800);
  int64_t higher = first > second ? first : second;
  return higher > 0 ? (int32_t)(10 * higher) : 0;
}

// The pump doesn't stop at an order's end. It's polled, and it coasts when it's paused. The tubes
// are kept here too, to be compared with the map.
static void test_long_run_with_a_polled_pump(void) {
  enum { PAIRS = 50000, TUBES_PER_RACK = 49, CAPACITY = 500, RACKS = PAIRS / 5 };
  static int64_t levels[RACKS][TUBES_PER_RACK];
  int64_t pumped = 0, waste = 0, rack = -1;
  bool is_moving = false;
  fractions_Director director = new_director(&settings);

  for (;;) {
    EXPECT(is_accepted(fractions_Director_report_volume(&director, pumped)));
    fractions_Director_report_reading(&director, triangles(pumped));
    if (pumped >= 4000 * (int64_t)PAIRS) fractions_Director_finish(&director);

    fractions_Order order = fractions_Director_order(&director);
    if (order.pump == fractions_Pump_finished) break;
    if (order.pump != fractions_Pump_run && !is_moving) {
      rack++;
      EXPECT(order.pump == fractions_Pump_pause_for_tubes && rack < RACKS);
      EXPECT(is_accepted(fractions_Director_load_rack(&director, rack, TUBES_PER_RACK, CAPACITY)));
      continue;
    }

    int64_t flow = POLL - rand() % (POLL / 2);
    is_moving = order.pump == fractions_Pump_run;
    pumped += flow;
    if (order.outlet.kind == fractions_Outlet_waste) {
      waste += flow;
    } else {
      int64_t *level = &levels[order.outlet.tube.rack][order.outlet.tube.position - 1];
      *level += flow;
      EXPECT(*level <= CAPACITY);
    }
  }

  fractions_TubeMap map = fractions_Director_map(&director);
  EXPECT(map.pumped == pumped && map.waste == waste && map.peaks.size == 2 * PAIRS);

  int64_t collected = 0;
  for (size_t i = 0; i < map.tubes.size; i++) {
    fractions_Tube tube = map.tubes.data[i].tube;
    EXPECT(tube.to - tube.from == levels[tube.place.rack][tube.place.position - 1]);
    collected += tube.to - tube.from;
  }
  EXPECT(collected + waste == pumped);

  for (size_t i = 0; i < map.peaks.size; i++) {
    const fractions_MappedPeak *found = &map.peaks.data[i];
    EXPECT(found->peak.overlaps_previous == (i % 2 == 1) && !found->peak.was_ended_by_zero);
    EXPECT(found->wasted <= settings.plumbing.overrun_volume);
  }

  fractions_drop_TubeMap(&map);
  fractions_drop_Director(&director);
}

// The solvent steps up every 400 µL, and each step is zeroed 200 µL later. This would take minutes
// if a zero went through all of the earlier peaks.
static void test_long_run_with_zeros(void) {
  enum { STEPS = 500000, HEIGHT = 500 };
  fractions_Director director = new_director(&settings);
  EXPECT(is_refused(fractions_Director_zero(&director), fractions_Refusal_no_filtered_reading));
  EXPECT(is_accepted(fractions_Director_load_rack(&director, 1, STEPS, 500)));

  for (int64_t pumped = 0; pumped < 400 * (STEPS + 2); pumped += POLL) {
    int64_t step = pumped / 400 < STEPS ? pumped / 400 : STEPS;
    EXPECT(is_accepted(fractions_Director_report_volume(&director, pumped)));
    fractions_Director_report_reading(&director, (int32_t)(HEIGHT * step));
    if (pumped % 400 == 200) EXPECT(is_accepted(fractions_Director_zero(&director)));

    fractions_Order order = fractions_Director_order(&director);
    EXPECT(order.pump == fractions_Pump_run && order.until >= pumped + POLL);
    if (pumped % 400 >= 200) EXPECT(!order.is_blend_held);
  }

  fractions_Director_finish(&director);
  EXPECT(is_refused(fractions_Director_zero(&director), fractions_Refusal_after_finish));

  fractions_TubeMap map = fractions_Director_map(&director);
  EXPECT(map.peaks.size == STEPS && map.tubes.size == STEPS);
  for (size_t i = 0; i < map.peaks.size; i++) {
    const fractions_MappedPeak *found = &map.peaks.data[i];
    EXPECT(found->peak.was_ended_by_zero && found->collected == 200 && found->wasted == 0);
  }

  fractions_drop_TubeMap(&map);
  fractions_drop_Director(&director);
}

// The tubing is so long that all of the choices are in it when the run is ended. They take turns in
// the first half, and in the second they're all of none. This would take minutes if an order or a
// mapped peak went through all of the choices.
static void test_long_run_with_choices(void) {
  enum { CHOICES = 600000, LENGTH = 100, END = CHOICES * LENGTH, PEAK_SIZE = 30, GAP_SIZE = 50 };
  const fractions_Mode turns[] = {fractions_Mode_collect_none, fractions_Mode_collect_peaks, fractions_Mode_collect_all};
  fractions_Settings long_tubing = settings;
  long_tubing.plumbing.tubing_volume = END;
  fractions_DirectorOrBadGradient made = fractions_Director_new(&long_tubing, (fractions_GradientPointSlice){ramp, 2});
  EXPECT(made.kind == fractions_DirectorOrBadGradient_ok);
  fractions_Director *director = &made.ok;
  EXPECT(is_accepted(fractions_Director_load_rack(director, 1, END, 500)));

  int64_t pumped = 0;
  for (; pumped < END; pumped += POLL) {
    fractions_Director_report_reading(director, triangles(pumped));
    int64_t index = pumped / LENGTH;
    fractions_Mode mode = index < CHOICES / 2 ? turns[index % 3] : fractions_Mode_collect_none;
    EXPECT(is_accepted(fractions_Director_choose(director, mode, PEAK_SIZE, GAP_SIZE - index % 2)));

    fractions_Order order = fractions_Director_order(director);
    EXPECT(order.outlet.kind == fractions_Outlet_waste && order.until >= pumped + POLL);
    EXPECT(is_accepted(fractions_Director_report_volume(director, pumped + POLL)));
  }

  fractions_Director_finish(director);
  EXPECT(is_refused(fractions_Director_choose(director, turns[0], 1, 1), fractions_Refusal_after_finish));
  for (fractions_Order order; (order = fractions_Director_order(director)).pump != fractions_Pump_finished;) {
    EXPECT(order.pump == fractions_Pump_run);
    EXPECT(is_accepted(fractions_Director_report_volume(director, pumped = order.until)));
  }

  fractions_TubeMap map = fractions_Director_map(director);
  EXPECT(pumped == END + END / 2 && map.choices.size == CHOICES && map.peaks.size == END / 2000);
  for (size_t i = 0; i < map.choices.size; i++) {
    const fractions_MappedChoice *mapped = &map.choices.data[i];
    EXPECT(mapped->choice.from == (int64_t)i * LENGTH);
    EXPECT(mapped->collected + mapped->wasted == (i < CHOICES / 2 ? LENGTH : 0));
    if (mapped->choice.mode == fractions_Mode_collect_all) EXPECT(mapped->wasted == 0);
    if (mapped->choice.mode == fractions_Mode_collect_none) EXPECT(mapped->collected == 0);
  }

  for (size_t i = 0; i < map.tubes.size; i++) {
    const fractions_MappedTube *mapped = &map.tubes.data[i];
    EXPECT(mapped->tube.to - mapped->tube.from <= (mapped->shares.size > 0 ? PEAK_SIZE : GAP_SIZE));
  }

  for (size_t i = 0; i < map.peaks.size; i++) {
    const fractions_MappedPeak *found = &map.peaks.data[i];
    EXPECT(found->skipped == found->wasted && (found->skipped > 0) == (i < map.peaks.size / 2));
  }

  fractions_drop_TubeMap(&map);
  fractions_drop_Director(director);
}

// The gradient has a million points, and the blend rises from each to the next, or starts again. The
// operator tries to skip to the next at every poll. This would take minutes if an advance went
// through all of the points.
static void test_long_run_with_advances(void) {
  enum { POINTS = 1000000, SPACING = 1000000, LITER = 1000000 };
  static fractions_GradientPoint points[POINTS];
  for (int64_t i = 0; i < POINTS; i++) points[i] = (fractions_GradientPoint){.volume = i * SPACING, .blend = i % 10000};
  fractions_DirectorOrBadGradient made = fractions_Director_new(&settings, (fractions_GradientPointSlice){points, POINTS});
  EXPECT(made.kind == fractions_DirectorOrBadGradient_ok);
  fractions_Director *director = &made.ok;
  EXPECT(is_accepted(fractions_Director_load_rack(director, 1, POINTS, 500)));

  int64_t pumped = 0, next = 1, refusals = 0;
  for (; next < POINTS; pumped += POLL) {
    EXPECT(is_accepted(fractions_Director_report_volume(director, pumped)));
    fractions_Director_report_reading(director, triangles(pumped));

    fractions_Order before = fractions_Director_order(director);
    fractions_NothingOrRefusal answer = fractions_Director_advance(director, points[next].volume);
    fractions_Order after = fractions_Director_order(director);
    EXPECT(after.pump == fractions_Pump_run && after.until == before.until);
    if (before.is_blend_held) {
      EXPECT(is_refused(answer, fractions_Refusal_peak_holds_blend) && after.blend == before.blend);
      refusals++;
    } else {
      EXPECT(is_accepted(answer) && after.blend == points[next].blend);
      next++;
    }
  }
  EXPECT(refusals > 0);

  // The gradient and the pump both go as far as they can.
  EXPECT(is_accepted(fractions_Director_zero(director)));
  EXPECT(is_accepted(fractions_Director_advance(director, fractions_max_volume)));
  EXPECT(is_refused(fractions_Director_report_volume(director, fractions_max_volume), fractions_Refusal_volume_too_large));
  while (pumped < fractions_max_volume) {
    pumped = pumped + LITER < fractions_max_volume ? pumped + LITER : fractions_max_volume;
    EXPECT(is_accepted(fractions_Director_report_volume(director, pumped)));
    fractions_Director_report_reading(director, fractions_Director_baseline(director).value);
  }
  EXPECT(fractions_Director_order(director).gradient_volume == fractions_max_volume);

  fractions_Director_finish(director);
  EXPECT(is_refused(fractions_Director_advance(director, INT64_MIN), fractions_Refusal_after_finish));
  fractions_drop_Director(director);
}

// A peak's tail falls steadily, and is level for just as long as it has to be. This would take an
// hour if a reading were compared with all of the others in the settling volume.
static void test_long_settling_volume(void) {
  enum { READINGS = 2000000 };
  fractions_Settings patient = settings;
  patient.detection = (fractions_Detection){
    .threshold = 2 * READINGS, .valley_depth = 50, .max_drift = 0, .settle_volume = READINGS * POLL};
  patient.spike_width = 0;
  fractions_Director director = new_director(&patient);
  fractions_Director_report_reading(&director, 0);

  for (int64_t index = 1; index <= READINGS + 2; index++) {
    EXPECT(is_accepted(fractions_Director_report_volume(&director, index * POLL)));
    fractions_Director_report_reading(&director, index == 1 ? INT32_MAX : (int32_t)(READINGS + 2 - index));
    EXPECT(fractions_Director_order(&director).is_blend_held == (index < READINGS + 2));
  }

  fractions_drop_Director(&director);
}

int main(void) {
  test_bad_settings();
  test_extreme_reports();
  test_long_run_with_a_polled_pump();
  test_long_run_with_zeros();
  test_long_run_with_choices();
  test_long_run_with_advances();
  test_long_settling_volume();
}
