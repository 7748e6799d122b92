// How long a reader who asked today would wait for one volume.
import ./catalog { Volume }

// Everyone who is ahead in a queue is expected to keep the volume for a whole loan.
pub const loan_days = 21

// An overdue loan has no date left to go by, so it's expected back in this many days.
pub const overdue_days = 7

// A volume that's due today may come back at closing time, so it's expected tomorrow.
pub fn days_until_back(volume: Volume) -> Int {
  match volume.whereabouts {
    :on_shelf => 0
    :on_loan(due_in) if due_in < 0 => overdue_days
    :on_loan(due_in) => max(Int(due_in), 1)
  }
}

pub fn wait_days(volume: Volume) -> Int {
  claim result >= 0
  claim (result == 0) == (volume.whereabouts == :on_shelf and volume.reservations == 0)

  // Nobody is promised a volume before it's due and everyone ahead has had their three weeks.
  claim result >= 21 * volume.reservations
  claim if volume.whereabouts is :on_loan(due_in) { result >= due_in + 21 * volume.reservations }

  // Nor is anyone put off for longer, but for a day on a loan that's due today, or a week if
  // overdue.
  claim result - 21 * volume.reservations == match volume.whereabouts {
    :on_shelf => 0
    :on_loan(0) => 1
    :on_loan(due_in) => if due_in > 0 { Int(due_in) } else { 7 }
  }

  days_until_back(volume) + Int(volume.reservations) * loan_days
}
