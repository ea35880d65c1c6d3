// Today's wall, which changes at the player's own midnight.
import locale
import time { Date }
import ./rules/levels { daily }

var date = local_date()
pub live level = daily(@date)

fn local_date() -> Date {
  locale.local_date(Clock.now()) else panic("the clock gives no date")
}

// One long sleep until midnight would run late, since timers stop while a device is asleep.
task follow_date {
  loop {
    await sleep(1s)
    @date = local_date()
  }
}
