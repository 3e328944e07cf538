// The device's date and time.
import ../rules/clock_watch { Glance }

// A page test can't set the page's Clock, so it sets the device's clock through this port.
pub port ClockSetting {
  offset() -> Duration
}

pub data UntouchedClock {}

pub UntouchedClock is ClockSetting {
  fn offset(self) -> Duration { 0s }
}

pub fn read() -> Moment { Clock.now() + ClockSetting.offset() }

pub fn glance() -> Glance { Glance { wall: read(), steady: Clock.monotonic() } }
