// Converts between the types of old_module.stet and those of the old module.
// files: legacy
// cc: -Ilegacy legacy/crane.c
#include "crane.h"
#include "stet.h"

// Returns the top plate. The plates' memory is freed when the call ends.
static struct crane_plate *pile_of(PlateList pile) {
  struct crane_plate *plates = stet_allocate(pile.size * sizeof *plates), *top = NULL;
  for (size_t level = 0; level < pile.size; level++) {
    Plate plate = pile.data[level];
    plates[level] =
        (struct crane_plate){plate.kind_, plate.length, plate.width, plate.thickness, top};
    top = &plates[level];
  }
  return top;
}

// The old module knows nothing of trucks, so they stand as extra stacks after the real ones.
static struct crane_yard yard_of(Job job) {
  size_t count = job.stacks.size + job.trucks.size;
  struct crane_plate **tops = stet_allocate(count * sizeof *tops);
  for (size_t at = 0; at < job.stacks.size; at++) tops[at] = pile_of(job.stacks.data[at]);
  for (size_t truck = 0; truck < job.trucks.size; truck++) {
    tops[job.stacks.size + truck] = pile_of(job.trucks.data[truck].load);
  }
  return (struct crane_yard){job.limits.height, job.limits.overhang, count, tops};
}

static Plate plate_of(const struct crane_plate *plate) {
  return (Plate){plate->kind, plate->length, plate->width, plate->thickness};
}

static Destination destination_of(int64_t to) {
  return to == CRANE_CUTTER ? (Destination){.kind = Destination_cutter}
                            : (Destination){.kind = Destination_stack, .stack = to};
}

static void record_lift(void *context, const struct crane_plate *plate, int64_t from, int64_t to) {
  LiftList *lifts = context;
  Lift lift = {.plate = plate_of(plate), .from = {.kind = Origin_stack, .stack = from}};
  lift.to = destination_of(to);
  stet_push(lifts, lift);
}

static void move_off_truck(struct crane_yard *yard, int64_t stack_count, int64_t truck, int64_t to,
                           LiftList *lifts) {
  Lift lift = {.plate = plate_of(yard->tops[stack_count + truck]),
               .from = {.kind = Origin_truck, .truck = truck},
               .to = destination_of(to)};
  stet_push(lifts, lift);
  crane_move(yard, stack_count + truck, to);
}

// Sets each plate on the first stack that can take it. Returns false if there's none, except that
// a plate on the bed that may go straight to the cutter is just left there.
static bool unload(struct crane_yard *yard, int64_t stack_count, int64_t truck,
                   bool may_go_straight, LiftList *lifts) {
  int64_t from = stack_count + truck;
  while (yard->tops[from]) {
    const struct crane_plate *plate = yard->tops[from];
    int64_t to = 0;
    while (to < stack_count && !crane_check(yard, plate->kind, from, to)) to++;
    if (to == stack_count) return may_go_straight && !plate->below;
    move_off_truck(yard, stack_count, truck, to, lifts);
  }
  return true;
}

static OldPlan old_module_plan_with_straight_lifts(Job job, IntOrNoneList straight_trucks) {
  struct crane_yard yard = yard_of(job), without_trucks = yard;
  without_trucks.stack_count = job.stacks.size;
  LiftList lifts = {0};
  size_t truck = 0;
  for (size_t cut = 0;; cut++) {
    bool has_straight = cut < straight_trucks.size && straight_trucks.data[cut].is_some;
    int64_t straight = has_straight ? straight_trucks.data[cut].value : -1;
    for (; truck < job.trucks.size && (size_t)job.trucks.data[truck].cuts_before <= cut; truck++) {
      if (!unload(&yard, job.stacks.size, truck, (int64_t)truck == straight, &lifts)) {
        return (OldPlan){.kind = OldPlan_stuck, .stuck = {.kind = Task_truck, .truck = truck}};
      }
    }

    if (cut == job.cuts.size) return (OldPlan){.kind = OldPlan_finished, .finished = lifts};
    if (has_straight && yard.tops[job.stacks.size + straight]) {
      move_off_truck(&yard, job.stacks.size, straight, CRANE_CUTTER, &lifts);
    } else if (!crane_dig(&without_trucks, job.cuts.data[cut].kind_, record_lift, &lifts)) {
      return (OldPlan){.kind = OldPlan_stuck, .stuck = {.kind = Task_cut, .cut = cut}};
    }
  }
}

static OldPlan old_module_plan(Job job) {
  return old_module_plan_with_straight_lifts(job, (IntOrNoneList){0});
}

static bool old_module_accepts(Job job, LiftList lifts) {
  struct crane_yard yard = yard_of(job);
  int64_t stack_count = job.stacks.size;
  for (size_t step = 0; step < lifts.size; step++) {
    Lift lift = lifts.data[step];
    bool is_unloading = lift.from.kind == Origin_truck;
    int64_t from = is_unloading ? stack_count + lift.from.truck : lift.from.stack;
    int64_t to = lift.to.kind == Destination_cutter ? CRANE_CUTTER : lift.to.stack;

    // A stack's number that's out of range mustn't pass for a truck.
    if (to >= stack_count || (!is_unloading && from >= stack_count)) return false;
    if (!crane_check(&yard, lift.plate.kind_, from, to)) return false;
    crane_move(&yard, from, to);
  }
  return true;
}
