import ./testing/letters { lettered_job }

fn straight_for(cuts: Str) -> List<Size?> { lettered_job("", cuts).straight_trucks() }

test "a truck's last plate could go straight to the cut that follows it" {
  expect straight_for("(AB)AC(D)D") == [0, none, 1]
  expect straight_for("(A)BA(A)") == [none, none]
}

test "no plate could go straight while another waits, on its own truck or the next" {
  expect straight_for(each("(BA)A", "(A)(B)A")) == [none]
  expect straight_for("(A)(A)()A") == [1]
}
