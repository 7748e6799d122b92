import ./samples { volume }

test "a wait is the days until the volume is due, and a loan for each reservation" {
  expect wait_days(volume("1", "a")) == 0
  expect wait_days(volume("1", "a", due_in: 5)) == 5
  expect wait_days(volume("1", "a", due_in: 5, reservations: 2)) == 47
}

test "a reserved volume has a wait, though it's in the building" {
  expect wait_days(volume("1", "a", reservations: 1)) == 21
}

test "a volume that's due today is expected tomorrow, and an overdue one in a week" {
  expect wait_days(volume("1", "a", due_in: 0)) == 1
  expect wait_days(volume("1", "a", due_in: -1)) == 7
  expect wait_days(volume("1", "a", due_in: -21, reservations: 1)) == 28
}

test "the furthest date and the longest queue don't overflow" {
  expect wait_days(volume("1", "a", due_in: 32_767, reservations: 65_535)) == 1_409_002
}
