import ./testing/drawn_jobs { cramped_week, tiny_job, with_and_without_trucks }
import ./testing/letters { lettered_job }
import ./testing/rule_models

fn plates_of(deliveries: [Delivery]) -> List<Plate> { deliveries.map(delivery => delivery.plate) }
fn plates(letters: Str) -> List<Plate> { lettered_job("", letters).cuts }

test "trucks are unloaded in turn and from the top, before their cut or at the job's end" {
  job = lettered_job("", "(AB)()(CD)CA(EF)")
  schedule = Schedule.with_straight_lifts(job)
  expect [0, 1, 2].map(cut => plates_of(schedule.stacked_before(cut)))
    == [plates("BAD"), [], plates("FE")]
  expect [0, 1, 2].map(cut => schedule.delivered_by(cut)) == [4, 4, 6]
  expect schedule.straight_to(0)?.place == Place { pile: :truck(2), level: 0 }
}

test "if all are to be stacked, no plate goes straight" {
  job = lettered_job("", "(AB)A")
  schedule = Schedule.all_stacked(job)
  expect plates_of(schedule.stacked_before(0)) == plates("BA") and schedule.straight_to(0) is none
  expect not schedule.may_go_straight(Place { pile: :truck(0), level: 0 })
}

test "just the plates that the rule allows may go straight, each to its own cut" (seed: u32) {
  for job in with_and_without_trucks(tiny_job(seed), seed) + [cramped_week(seed)] {
    schedule = Schedule.with_straight_lifts(job)
    for number, truck in job.trucks {
      for level, plate in truck.load {
        delivery = Delivery { plate, place: Place { pile: :truck(number), level } }
        is_allowed = rule_models.may_go_straight(job, number, level)
        expect schedule.may_go_straight(delivery.place) == is_allowed
        expect (schedule.straight_to(truck.cuts_before) == delivery) == is_allowed
        expect schedule.stacked_before(truck.cuts_before).has(delivery) != is_allowed
      }
    }
  }
}
