// The date on the lead's own device.
import time { Date }

pub var today = read_today()

fn read_today() -> Date { time.date(Clock.now() + 1m * Window.utc_offset_minutes()) }

// Whatever is saved or copied asks for this, since `today` can be a moment behind.
pub fn checked_today() -> Date {
  @today = read_today()
  @today
}

// One long sleep until midnight would be late on a device that's suspended, or has its clock moved.
task follow_the_calendar {
  loop {
    await sleep(1s)
    @today = read_today()
  }
}
