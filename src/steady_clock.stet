// A saved count of the time that has passed. It follows the machine's clock forward, even across a
// restart, but never back, so what has run out stays run out.
import server/store

pub type Micros = Int

pub type SteadyClock {
  pub readonly time: Micros = 0,
  noted_at: Moment = Moment.epoch(),  // what the machine's clock said at that time
}

pub SteadyClock is store.Row

pub fn SteadyClock.new() -> SteadyClock { SteadyClock {} }

pub spec fn SteadyClock.reading(self, now: Moment) -> Int {
  if now <= @noted_at { @time } else { @time + now.micros() - @noted_at.micros() }
}

pub fn SteadyClock.time_at(self, now: Moment) -> Micros {
  claim result == @reading(now)

  @time + max(now.micros() - @noted_at.micros(), 0)
}

// From here on, the time is never less than it is now.
pub fn SteadyClock.note(edit self, now: Moment) {
  claim @time == (old self).reading(now) and @reading(now) == @time

  @time = @time_at(now)
  @noted_at = now
}

// Whether the machine's clock has been set back, so that this one stands still until the next note.
pub fn SteadyClock.is_stopped(self, now: Moment) -> Bool { now < @noted_at }
