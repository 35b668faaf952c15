// Purifies a mixture of three compounds on a simulated column, and prints the map of tubes to peaks.
#include <inttypes.h>
#include <math.h>
#include <stdio.h>
#include <stdlib.h>
#include "fractions.h"

enum { TUBES_PER_RACK = 4, TUBE_CAPACITY = 1500, GRADIENT_END = 12000, READING_INTERVAL = 25 };

static const fractions_Settings settings = {
  .plumbing = {.tubing_volume = 600, .overrun_volume = 50},
  .detection = {.threshold = 50, .valley_depth = 60, .max_drift = 30, .settle_volume = 400},
  .spike_width = 2,
  .max_unread_volume = 100,
};

// From 5% to 60% of the strong solvent.
static const fractions_GradientPoint gradient[] = {
  {.volume = 0, .blend = 500},
  {.volume = GRADIENT_END, .blend = 6000},
};

// ---- The hardware, which a lab replaces with its own ----

static int64_t pumped;

static double bell(double center, double width, double height) {
  return height * exp(-0.5 * pow((pumped - center) / width, 2));
}

// The last two compounds overlap. There's also drift, noise and an air bubble.
static int32_t read_detector(void) {
  double compounds = bell(4000, 300, 2500) + bell(11000, 400, 6000) + bell(12700, 400, 3500);
  int64_t noise = pumped * 7 / READING_INTERVAL % 11, bubble = pumped == 7500 ? 9000 : 0;
  return (int32_t)(compounds + pumped / 50 + noise + bubble);
}

// Pumps until the next reading is due, or the order runs out. It may stop short, or go too far by
// as much as the overrun volume.
static void run_pump(int64_t until) {
  int64_t next_reading = (pumped / READING_INTERVAL + 1) * READING_INTERVAL;
  pumped = until < next_reading ? until : next_reading;
}

static void set_outlet(fractions_Outlet outlet) {
  static fractions_Place current;  // Position 0 stands for the waste.
  fractions_Place next = outlet.kind == fractions_Outlet_tube ? outlet.tube : (fractions_Place){0};
  if (next.rack == current.rack && next.position == current.position) return;

  current = next;
  if (next.position == 0) printf("%6" PRId64 " uL  to waste\n", pumped);
  else printf("%6" PRId64 " uL  to tube %" PRId64 "-%" PRId64 "\n", pumped, next.rack, next.position);
}

static void set_blend(int64_t blend, bool is_held) {
  static bool was_held;
  if (is_held != was_held) {
    printf("%6" PRId64 " uL  blend %s %.2f%%\n", pumped, is_held ? "held at" : "rises from", blend / 100.0);
  }
  was_held = is_held;
}

// ---- The control loop ----

static void check(fractions_NothingOrRefusal answer) {
  if (answer.kind == fractions_NothingOrRefusal_ok) return;
  fprintf(stderr, "A report was refused, with code %d.\n", answer.failed);
  exit(1);
}

static void purify(fractions_Director *director) {
  int64_t rack = 1;
  check(fractions_Director_load_rack(director, rack, TUBES_PER_RACK, TUBE_CAPACITY));

  for (;;) {
    // The detector is read wherever the pump has stopped, since no pump stops on the exact
    // microliter. That also answers a pause for a reading.
    check(fractions_Director_report_volume(director, pumped));
    fractions_Director_report_reading(director, read_detector());
    if (fractions_Director_order(director).gradient_volume >= GRADIENT_END) fractions_Director_finish(director);

    fractions_Order order = fractions_Director_order(director);
    set_outlet(order.outlet);
    if (order.pump == fractions_Pump_finished) return;
    set_blend(order.blend, order.is_blend_held);

    if (order.pump == fractions_Pump_run) {
      run_pump(order.until);
    } else if (order.pump == fractions_Pump_pause_for_tubes) {
      printf("%6" PRId64 " uL  paused for a new rack\n", pumped);
      check(fractions_Director_load_rack(director, ++rack, TUBES_PER_RACK, TUBE_CAPACITY));
    }
  }
}

static void print_map(const fractions_TubeMap *map) {
  printf("\nPumped %" PRId64 " uL, of which %" PRId64 " went to waste.\n", map->pumped, map->waste);

  for (size_t i = 0; i < map->tubes.size; i++) {
    const fractions_MappedTube *mapped = &map->tubes.data[i];
    printf("Tube %" PRId64 "-%" PRId64 ": %4" PRId64 " uL", mapped->tube.place.rack,
           mapped->tube.place.position, mapped->tube.to - mapped->tube.from);
    for (size_t j = 0; j < mapped->shares.size; j++) printf(", peak %" PRId64, mapped->shares.data[j].peak + 1);
    puts(mapped->has_overflowed ? ", overflowed" : "");
  }

  for (size_t i = 0; i < map->peaks.size; i++) {
    const fractions_MappedPeak *found = &map->peaks.data[i];
    printf("Peak %zu: %4" PRId64 " uL collected, %" PRId64 " lost%s\n", i + 1, found->collected, found->wasted,
           found->peak.overlaps_previous ? ", overlaps the one before" : "");
  }
}

int main(void) {
  // The plain fractions_Director_new would abort if a setting were out of its range.
  fractions_DirectorOrBadGradient made;
  fractions_GradientPointSlice points = {gradient, sizeof gradient / sizeof gradient[0]};
  if (fractions_try_Director_new(NULL, &settings, points, &made) != fractions_RETURNED) {
    fprintf(stderr, "Bad settings: %s\n", fractions_stopped());
    return 1;
  }
  if (made.kind == fractions_DirectorOrBadGradient_failed) {
    fputs("The gradient is empty or out of order.\n", stderr);
    return 1;
  }

  purify(&made.ok);

  fractions_TubeMap map = fractions_Director_map(&made.ok);
  print_map(&map);
  fractions_drop_TubeMap(&map);
  fractions_drop_Director(&made.ok);
}
