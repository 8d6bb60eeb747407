// How long one light has to stay red after another's green ends.
//
// All of this is in whole numbers, so that a time of exactly 4 s isn't rounded up to 5, and one a
// hair above it isn't rounded down.
import ./space { Metres }

pub type MetresASecond = Decimal(2)
pub type Seconds = Decimal(2)

pub type Speed = MetresASecond where 0.01 <= it <= 100
pub type Overrun = Seconds where 0 <= it <= 100
pub type UserLength = Metres where 0 <= it <= 1000

pub data Timing {
  // For this many seconds after green ends, a user may still cross the stop line.
  overrun: Overrun,
  length: UserLength,
  // The last user is taken to be a slow one, and the first a fast one.
  clearing_speed: Speed,
  arriving_speed: Speed,
}

// In metres along a path.
pub type Distance = Decimal(3) where 0 <= it <= 10_000_000_000

// A point that two paths share, as the distance to it along the one whose green is ending and along
// the one whose green is starting.
pub data Meeting { clearing: Distance, arriving: Distance }

pub data Pause { seconds: Int, worst: Meeting }

// When the back of the last user passes the point, in seconds after its green ends. Like
// `arrives_at`, it's a fraction: a numerator and a denominator.
spec fn clears_at(ending: Timing, meeting: Meeting) -> (Int, Int) {
  millimetres = meeting.clearing.units + 10 * ending.length.units
  millimetres_a_second = 10 * ending.clearing_speed.units
  (ending.overrun.units * millimetres_a_second + 100 * millimetres, 100 * millimetres_a_second)
}

// When the first user reaches the point, if its green starts after a pause of `seconds`.
spec fn arrives_at(seconds: Int, starting: Timing, meeting: Meeting) -> (Int, Int) {
  millimetres_a_second = 10 * starting.arriving_speed.units
  (seconds * millimetres_a_second + meeting.arriving.units, millimetres_a_second)
}

// After this pause, the last user has left the point by the time that the first one reaches it.
pub spec fn is_safe(seconds: Int, ending: Timing, starting: Timing, meeting: Meeting) -> Bool {
  cleared = clears_at(ending, meeting)
  arrived = arrives_at(seconds, starting, meeting)
  cleared.0 * arrived.1 <= arrived.0 * cleared.1
}

// A tick is a unit of time in which all of this pair's times are whole numbers.
fn ticks_a_second(ending: Timing, starting: Timing) -> Int {
  100 * ending.clearing_speed.units * starting.arriving_speed.units
}

// The time to clear, less the time to arrive.
fn ticks_needed(ending: Timing, starting: Timing, meeting: Meeting) -> Int {
  (slow, fast) = (ending.clearing_speed.units, starting.arriving_speed.units)
  to_clear = (meeting.clearing.units + 10 * ending.length.units) * 10 * fast
  ending.overrun.units * slow * fast + to_clear - meeting.arriving.units * 10 * slow
}

// Returns none if the paths don't meet.
pub fn between(ending: Timing, starting: Timing, meetings: [Meeting]) -> Pause? {
  claim (result is none) == meetings.is_empty()

  // Nobody is hit at any meeting point, and the two greens never overlap.
  claim if result is some(pause) {
    pause.seconds >= 0
      and every meeting in meetings { is_safe(pause.seconds, ending, starting, meeting) }
  }

  // Nobody waits a second longer than the worst meeting point calls for.
  claim if result is some(pause) {
    meetings.has(pause.worst)
      and (pause.seconds == 0 or not is_safe(pause.seconds - 1, ending, starting, pause.worst))
  }

  worst = try meetings.max_by(meeting => ticks_needed(ending, starting, meeting))
  ticks = max(ticks_needed(ending, starting, worst), 0)
  Pause { seconds: ticks.ceil_div(ticks_a_second(ending, starting)), worst }
}

// The sum behind a pause, for a person to check.
pub data Working { to_clear: F64, to_arrive: F64, needed: Seconds }

// `needed` is rounded up, so that it never reads 4.00 beside a pause of 5.
pub fn working(ending: Timing, starting: Timing, meeting: Meeting) -> Working {
  ticks = ticks_needed(ending, starting, meeting)
  per_second = ticks_a_second(ending, starting)
  to_arrive = F64(meeting.arriving.units) / F64(10 * starting.arriving_speed.units)
  Working {
    to_clear: F64(ticks) / F64(per_second) + to_arrive,
    to_arrive,
    needed: Seconds.units(ticks.ceil_div(per_second / 100)),
  }
}
