// One seeker's progress along one trail.

// Without a pause, someone could find a stop by trying every likely number.
pub const max_misses = 5
pub const pause = 5m

// `arrivals` has the time at which each stop was unlocked, beginning with the first. A walk refers
// to no formula or clue, which is why a repair can't affect it.
//
// It names a stop by its serial, which counts from 0 in the order that a trail's stops were first
// published. So a walk that's never diverted is at serial n after n steps. `turns` has the serial
// for each step where that isn't so, including the step that they were last told to take.
pub data Walk {
  arrivals: List<Moment>,
  misses: Size = 0,
  paused_until: Moment? = none,
  turns: Map<Size, Size> = Map(),
} where arrivals.size >= 1

pub type Verdict = unlocked | wrong(tries_left: Int) | paused(minutes: Int)

pub fn Walk.reached(self) -> Size { @arrivals.size }

pub fn Walk.serial_at(self, step: Size) -> Size { @turns.get(step) else step }

// The stops that they've reached, in that order.
pub fn Walk.serials(self) -> List<Size> { List.filled_by(@reached(), step => @serial_at(step)) }

// The next stop that they were given at their latest unlock, or at the start.
pub fn Walk.given(self) -> Size { @serial_at(@reached()) }

pub fn Walk.head_for(edit self, serial: Size) {
  claim @given() == serial and @serials() == old @serials()

  if @given() != serial { @turns[@reached()] = serial }
}

pub spec fn Walk.is_paused(self, now: Moment) -> Bool {
  @paused_until is some(until) and now < until
}

// `next` is the serial of the stop that the number was tried for.
pub fn Walk.attempt(edit self, next: Size, is_right: Bool, now: Moment) -> Verdict {
  spec was_paused = (old self).is_paused(now)
  claim (result is :unlocked) == (is_right and not was_paused)
  claim @arrivals == if result is :unlocked { old @arrivals + [now] } else { old @arrivals }
  claim @serials() == if result is :unlocked { old @serials() + [next] } else { old @serials() }
  claim result is :unlocked or identical(@turns, old @turns)

  // The fifth miss in a row begins a pause of five minutes, which no attempt shortens.
  claim if was_paused {
    self == old self
  } else if is_right {
    @misses == 0 and not @is_paused(now)
  } else if old @misses < 4 {
    @misses == old @misses + 1 and not @is_paused(now)
  } else {
    @misses == 0 and @paused_until == now + 5m
  }

  if @paused_until is some(until) and now < until {
    return :paused((until - now).ms().ceil_div(60_000))
  }

  if is_right {
    @head_for(next)
    @arrivals.push(now)
    @misses = 0
    return :unlocked
  }

  @misses += 1
  if @misses < max_misses { return :wrong(max_misses - @misses) }
  (@misses, @paused_until) = (0, now + pause)
  :wrong(0)
}
