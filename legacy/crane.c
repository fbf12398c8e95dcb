#include "crane.h"

#include <stddef.h>

#define NO_STACK (-2)

static bool is_stack(const struct crane_yard *yard, int64_t stack) {
  return 0 <= stack && stack < yard->stack_count;
}

bool crane_check(const struct crane_yard *yard, int64_t kind, int64_t from, int64_t to) {
  if (!is_stack(yard, from)) return false;
  const struct crane_plate *plate = yard->tops[from];
  if (!plate || plate->kind != kind) return false;
  if (to == CRANE_CUTTER) return true;
  if (!is_stack(yard, to) || to == from) return false;

  int64_t height = plate->thickness;
  for (const struct crane_plate *below = yard->tops[to]; below; below = below->below) {
    if (plate->length - below->length > yard->max_overhang) return false;
    if (plate->width - below->width > yard->max_overhang) return false;
    height += below->thickness;
  }
  return height <= yard->max_height;
}

void crane_move(struct crane_yard *yard, int64_t from, int64_t to) {
  struct crane_plate *plate = yard->tops[from];
  yard->tops[from] = plate->below;
  if (to == CRANE_CUTTER) return;
  plate->below = yard->tops[to];
  yard->tops[to] = plate;
}

/* Of two plates that are equally deep, this chooses the one in the earlier stack. */
static int64_t least_buried(const struct crane_yard *yard, int64_t kind) {
  int64_t best = NO_STACK, best_depth = INT64_MAX;
  for (int64_t stack = 0; stack < yard->stack_count; stack++) {
    const struct crane_plate *plate = yard->tops[stack];
    for (int64_t depth = 0; plate && depth < best_depth; depth++, plate = plate->below) {
      if (plate->kind == kind) {
        best = stack;
        best_depth = depth;
      }
    }
  }
  return best;
}

/* Of two stacks that are equally near, this chooses the earlier. */
static int64_t nearest_with_room(const struct crane_yard *yard, int64_t from) {
  int64_t kind = yard->tops[from]->kind;
  for (int64_t distance = 1; distance < yard->stack_count; distance++) {
    int64_t before = from - distance, after = from + distance;
    if (is_stack(yard, before) && crane_check(yard, kind, from, before)) return before;
    if (is_stack(yard, after) && crane_check(yard, kind, from, after)) return after;
  }
  return NO_STACK;
}

bool crane_dig(struct crane_yard *yard, int64_t kind, crane_log *log, void *context) {
  int64_t from = least_buried(yard, kind);
  if (from == NO_STACK) return false;

  for (;;) {
    const struct crane_plate *plate = yard->tops[from];
    int64_t to = plate->kind == kind ? CRANE_CUTTER : nearest_with_room(yard, from);
    if (to == NO_STACK) return false;
    log(context, plate, from, to);
    crane_move(yard, from, to);
    if (to == CRANE_CUTTER) return true;
  }
}
