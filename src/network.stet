// A simulated network and its clock. It carries items of any kind, and hands them over one at a
// time, in the order that they arrive.
import random

pub type Millis = Size
pub type Percent = Int where 0 <= it <= 100, "must be from 0 to 100"

// How many of the messages meet each fault.
pub data Faults { lost: Percent = 0, late: Percent = 0, repeated: Percent = 0 }

pub data Traffic { sent: Size = 0, lost: Size = 0, late: Size = 0, repeated: Size = 0 }

// Even with no faults, delays differ, and so messages pass each other.
pub const max_delay_ms = 5

// This is long enough for a message to outlive the leader that sent it.
const max_late_delay_ms = 300

// `serial` settles ties, so that a run depends on its seed alone.
type Scheduled<T> { time: Millis, serial: Size, item: T }

fn arrives_before<T>(first: Scheduled<T>, second: Scheduled<T>) -> Bool {
  (first.time, first.serial) < (second.time, second.serial)
}

pub type Network<T> {
  pub readonly now: Millis = 0,
  pub readonly faults: Faults,
  pub readonly mended_at: Millis? = none,
  pub readonly traffic: Traffic = Traffic {},
  rng: random.Rng,
  arrivals: Heap<Scheduled<T>> = Heap(),
  next_serial: Size = 0,
}
  // Whatever else it does, the network makes nothing up.
  claim every method except [schedule, send] {
    every waiting in @pending() {
      any earlier in (old self).pending() { identical(waiting, earlier) }
    }
  }

// The items that are on their way, in no order.
pub spec fn Network.pending(self) -> [T] { @arrivals.items().map(arrival => arrival.item) }

pub fn new<T>(faults: Faults, take rng: random.Rng) -> Network<T> {
  claim result.pending().is_empty()

  Network { faults, rng }
}

pub fn Network.mend(edit self) {
  @faults = Faults {}
  @mended_at = @now
}

// Sets a timer, which no fault can affect.
pub fn Network.schedule(edit self, delay: Millis, take item: T) {
  claim every waiting in @pending() {
    identical(waiting, item) or any earlier in (old self).pending() { identical(waiting, earlier) }
  }

  @arrivals.push(Scheduled { time: @now + delay, serial: @next_serial, item }, arrives_before)
  @next_serial += 1
}

pub fn Network.send<T: Copy>(edit self, take item: T) {
  claim every waiting in @pending() {
    identical(waiting, item) or any earlier in (old self).pending() { identical(waiting, earlier) }
  }

  @traffic.sent += 1
  if @happens(@faults.lost) {
    @traffic.lost += 1
    return
  }

  if @happens(@faults.repeated) {
    @traffic.repeated += 1
    @schedule(@rng.between(1, max_late_delay_ms), item)
  }

  if @happens(@faults.late) {
    @traffic.late += 1
    @schedule(@rng.between(max_delay_ms + 1, max_late_delay_ms), item)
  } else {
    @schedule(@rng.between(1, max_delay_ms), item)
  }
}

// Moves the clock on to the next arrival, and returns it.
pub fn Network.next(edit self) -> T? {
  claim if result is some(item) {
    any earlier in (old self).pending() { identical(item, earlier) }
  }

  arrival = try @arrivals.pop(arrives_before)
  @now = arrival.time
  arrival.item
}

fn Network.happens(edit self, percent: Percent) -> Bool { @rng.below(100) < percent }
