// Converts between the types of old_module.stet and those of the old module.
// files: legacy
// cc: -Ilegacy legacy/crane.c
#include "crane.h"
#include "stet.h"

// The yard's memory is freed when the call ends.
static struct crane_yard yard_of(Job job) {
  struct crane_plate **tops = stet_allocate(job.stacks.size * sizeof *tops);
  for (size_t at = 0; at < job.stacks.size; at++) {
    PlateList stack = job.stacks.data[at];
    struct crane_plate *plates = stet_allocate(stack.size * sizeof *plates);
    for (size_t level = 0; level < stack.size; level++) {
      Plate plate = stack.data[level];
      plates[level] =
          (struct crane_plate){plate.kind_, plate.length, plate.width, plate.thickness, tops[at]};
      tops[at] = &plates[level];
    }
  }
  return (struct crane_yard){job.limits.height, job.limits.overhang, job.stacks.size, tops};
}

static void record_lift(void *context, const struct crane_plate *plate, int64_t from, int64_t to) {
  LiftList *lifts = context;
  Lift lift = {.plate = {plate->kind, plate->length, plate->width, plate->thickness}};
  lift.from = (Origin){.kind = Origin_stack, .stack = from};
  lift.to = to == CRANE_CUTTER ? (Destination){.kind = Destination_cutter}
                               : (Destination){.kind = Destination_stack, .stack = to};
  stet_push(lifts, lift);
}

static OldPlan old_module_plan(Job job) {
  struct crane_yard yard = yard_of(job);
  LiftList lifts = {0};
  for (size_t cut = 0; cut < job.cuts.size; cut++) {
    if (!crane_dig(&yard, job.cuts.data[cut].kind_, record_lift, &lifts)) {
      return (OldPlan){.kind = OldPlan_stuck, .stuck = cut};
    }
  }
  return (OldPlan){.kind = OldPlan_finished, .finished = lifts};
}

static bool old_module_accepts(Job job, LiftList lifts) {
  struct crane_yard yard = yard_of(job);
  for (size_t step = 0; step < lifts.size; step++) {
    Lift lift = lifts.data[step];
    int64_t to = lift.to.kind == Destination_cutter ? CRANE_CUTTER : lift.to.stack;
    if (lift.from.kind != Origin_stack) return false;
    if (!crane_check(&yard, lift.plate.kind_, lift.from.stack, to)) return false;
    crane_move(&yard, lift.from.stack, to);
  }
  return true;
}
