// Today's date by the device's clock, which goes on when there's no signal.
import ../../share/trip

pub var today = trip.local_day(Clock.now())

task follow_the_date {
  loop {
    await sleep(10m)
    @today = trip.local_day(Clock.now())
  }
}
