// The reader's date, kept current in a tab that's left open.
import locale

pub helper current_day() {
  pub var date = locale.local_date(Clock.now())

  // One long sleep would run late if the device slept too.
  task follow_the_date {
    loop {
      await sleep(1m)
      @date = locale.local_date(Clock.now())
    }
  }
}
