// Converts between the types of old_module.stet and those of the old module.
// files: legacy
// cc: -Ilegacy legacy/crane.c
#include "crane.h"
#include "stet.h"

// Returns the top plate. The plates' memory is freed when the call ends.
static struct crane_plate *pile_of(PlateList pile) {
  struct crane_plate *plates = stet_allocate(pile.size * sizeof *plates), *top = NULL;
  for (size_t level = 0; level < pile.size; level++) {
    Plate plate = pile.data[level];
    plates[level] =
        (struct crane_plate){plate.kind_, plate.length, plate.width, plate.thickness, top};
    top = &plates[level];
  }
  return top;
}

// The old module knows nothing of trucks, so they stand as extra stacks after the real ones.
static struct crane_yard yard_of(Job job) {
  size_t count = job.stacks.size + job.trucks.size;
  struct crane_plate **tops = stet_allocate(count * sizeof *tops);
  for (size_t at = 0; at < job.stacks.size; at++) tops[at] = pile_of(job.stacks.data[at]);
  for (size_t truck = 0; truck < job.trucks.size; truck++) {
    tops[job.stacks.size + truck] = pile_of(job.trucks.data[truck].load);
  }
  return (struct crane_yard){job.limits.height, job.limits.overhang, count, tops};
}

static Plate plate_of(const struct crane_plate *plate) {
  return (Plate){plate->kind, plate->length, plate->width, plate->thickness};
}

static void record_lift(void *context, const struct crane_plate *plate, int64_t from, int64_t to) {
  LiftList *lifts = context;
  Lift lift = {.plate = plate_of(plate), .from = {.kind = Origin_stack, .stack = from}};
  lift.to = to == CRANE_CUTTER ? (Destination){.kind = Destination_cutter}
                               : (Destination){.kind = Destination_stack, .stack = to};
  stet_push(lifts, lift);
}

// Sets each plate on the first stack that can take it. Returns false if there's none.
static bool unload(struct crane_yard *yard, int64_t stack_count, int64_t truck, LiftList *lifts) {
  int64_t from = stack_count + truck;
  while (yard->tops[from]) {
    const struct crane_plate *plate = yard->tops[from];
    int64_t to = 0;
    while (to < stack_count && !crane_check(yard, plate->kind, from, to)) to++;
    if (to == stack_count) return false;

    Lift lift = {.plate = plate_of(plate),
                 .from = {.kind = Origin_truck, .truck = truck},
                 .to = {.kind = Destination_stack, .stack = to}};
    stet_push(lifts, lift);
    crane_move(yard, from, to);
  }
  return true;
}

static OldPlan old_module_plan(Job job) {
  struct crane_yard yard = yard_of(job), without_trucks = yard;
  without_trucks.stack_count = job.stacks.size;
  LiftList lifts = {0};
  size_t truck = 0;
  for (size_t cut = 0;; cut++) {
    for (; truck < job.trucks.size && (size_t)job.trucks.data[truck].cuts_before <= cut; truck++) {
      if (!unload(&yard, job.stacks.size, truck, &lifts)) {
        return (OldPlan){.kind = OldPlan_stuck, .stuck = {.kind = Task_truck, .truck = truck}};
      }
    }

    if (cut == job.cuts.size) return (OldPlan){.kind = OldPlan_finished, .finished = lifts};
    if (!crane_dig(&without_trucks, job.cuts.data[cut].kind_, record_lift, &lifts)) {
      return (OldPlan){.kind = OldPlan_stuck, .stuck = {.kind = Task_cut, .cut = cut}};
    }
  }
}

static bool old_module_accepts(Job job, LiftList lifts) {
  struct crane_yard yard = yard_of(job);
  int64_t stack_count = job.stacks.size;
  for (size_t step = 0; step < lifts.size; step++) {
    Lift lift = lifts.data[step];
    bool is_unloading = lift.from.kind == Origin_truck;
    int64_t from = is_unloading ? stack_count + lift.from.truck : lift.from.stack;
    int64_t to = lift.to.kind == Destination_cutter ? CRANE_CUTTER : lift.to.stack;

    // A stack's number that's out of range mustn't pass for a truck.
    if (to >= stack_count || (!is_unloading && from >= stack_count)) return false;
    if (!crane_check(&yard, lift.plate.kind_, from, to)) return false;
    crane_move(&yard, from, to);
  }
  return true;
}
