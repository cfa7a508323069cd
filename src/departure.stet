// A train's departure from one station, and when and where passengers are told about it.
import json { Json }
import time
import ./station { Platform }
import ./wording { Bilingual }

// A row has a time and no date, so a train isn't shown any earlier than this.
pub const lookahead = 3h

const longest_hold = 24h

// How long those who were waiting for a held train are told that it's cancelled.
const cancellation_shown_for = 5m

// Japan has one time zone, and no summer time.
const japan_offset = 9h

// A time outside these years couldn't be sent back as RFC 3339.
pub type Time = Moment
  where time.min_millis <= it.ms() <= time.max_millis, "must be in the years 0 to 9999"

pub type DelayMinutes = Int where 0 <= it <= 1_440

// What passengers are told of a train, as a dispatcher sets it.
pub data Details is Json {
  time: Time,  // as in the timetable
  platform: Platform,
  destination: Bilingual,
  service: Bilingual? = none,  // the train's kind or name, such as Rapid
  delay_minutes: DelayMinutes = 0,
  cancelled: Bool = false,
}

// What a dispatcher changes. Each field that's given is replaced whole.
pub data Amendment {
  time: Time? = none,
  platform: Platform? = none,
  destination: Bilingual? = none,
  service: Bilingual?? = none,  // A null removes it.
  delay_minutes: DelayMinutes? = none,
  cancelled: Bool? = none,
  held: Bool? = none,
  departed: Bool? = none,
}

pub Amendment is Json { null_is_none = false }

pub fn Amendment.applied_to(self, details: Details) -> Details {
  Details {
    time: @time else details.time,
    platform: @platform else details.platform,
    destination: @destination else details.destination,
    service: @service else details.service,
    delay_minutes: @delay_minutes else details.delay_minutes,
    cancelled: @cancelled else details.cancelled,
  }
}

pub type Holder = dispatcher | suspension

// A hold that a departure or a cancellation ended is remembered, in case that's undone. One whose
// day is up stays `on`, since nothing is saved at that moment.
pub type Hold = on(Holder) | ended(Holder, cancelled_at: Moment?)

// `former_platforms` has every platform that the train was moved from, since people may still be
// waiting at any of them.
pub data Departure {
  details: Details,
  former_platforms: List<Platform> = [],
  departed_at: Moment? = none,  // when it went, if a dispatcher has said that it has left
  hold: Hold? = none,
}

pub fn Departure.amend(edit self, details: Details) {
  claim @details == details
  claim every platform: Platform {
    if (old self).concerns(platform) { @concerns(platform) }
  }

  claim if details.platform != old @details.platform or (old self).has_moved() { @has_moved() }

  if details.platform != @details.platform { @former_platforms.push_unique(@details.platform) }
  @details = details
}

pub fn Departure.has_departed(self) -> Bool { @departed_at is not none }

pub fn Departure.is_still_to_run(self) -> Bool { not @details.cancelled and not @has_departed() }

pub fn Departure.day_is_up(self, now: Moment) -> Bool { @details.time + longest_hold <= now }

// This stays true of a train that's moved back, since it was announced elsewhere in between.
pub fn Departure.has_moved(self) -> Bool { not @former_platforms.is_empty() }

pub fn Departure.concerns(self, platform: Str) -> Bool {
  @details.platform == platform or @former_platforms.any(former => former == platform)
}

pub fn Departure.expected(self) -> Moment { @details.time + 1m * @details.delay_minutes }

// The 10:05 is shown until 10:06.
pub fn Departure.overdue_at(self) -> Moment {
  claim result.micros() == @details.time.micros() + (@details.delay_minutes + 1) * 60_000_000

  @expected() + 1m
}

pub fn Departure.is_overdue(self, now: Moment) -> Bool { @overdue_at() <= now }

pub fn Departure.gone_at(self) -> Moment {
  claim if @departed_at is none and @hold is none { result == @overdue_at() }

  if @departed_at is some(left) { return left }

  match @hold {
    some(:on(_)) => @details.time + longest_hold
    some(:ended(_, some(cancelled_at))) => max(cancelled_at + cancellation_shown_for, @overdue_at())
    else => @overdue_at()
  }
}

// A train that has departed stays gone, even if the clock is set back.
pub fn Departure.has_gone(self, now: Moment) -> Bool {
  claim if @departed_at is not none { result }
  claim if @departed_at is none and @hold is none { result == @is_overdue(now) }

  @has_departed() or @gone_at() <= now
}

// This doesn't look at the time, so it stays true once the hold's day is up. For a train that's
// known not to have gone, it's the same as `is_held`.
pub fn Departure.is_held_unless_gone(self) -> Bool {
  @hold is some(:on(_)) and not @details.cancelled
}

pub fn Departure.is_held(self, now: Moment) -> Bool {
  claim result
    == (@hold is some(:on(_))
      and not @details.cancelled
      and @departed_at is none
      and now.micros() < @details.time.micros() + 86_400_000_000)

  @is_held_unless_gone() and not @has_gone(now)
}

// Whether nobody is told that the train will leave at some time.
pub spec fn Departure.is_stopped(self, now: Moment) -> Bool {
  @is_held(now) or @details.cancelled or @has_gone(now)
}

pub fn Departure.is_upcoming(self, now: Moment) -> Bool {
  claim result == (@details.time - now <= 3h and now < @gone_at() and @departed_at is none)

  @details.time - lookahead <= now and not @has_gone(now)
}

// A train is kept for as long as it could still be reported late.
pub fn Departure.forgotten_at(self) -> Moment {
  claim every now: Moment {
    if @is_held(now) { now < result }
  }

  @gone_at() + 24h
}

// The timetabled time in Japan, as in 09:05.
pub fn Details.clock_time(self) -> Text {
  // The last nine hours of the year 9999 are in the year 10000 in Japan, which `time` can't read.
  claim if @time.ms() + 9 * 3_600_000 <= time.max_millis {
    minutes = @time.ms().floor_div(60_000) + 9 * 60
    result
      == zero_padded(minutes.floor_div(60).floor_mod(24), 2)
        + ":"
        + zero_padded(minutes.floor_mod(60), 2)
  }

  local = time.time_of_day(@time + japan_offset)
  "{local.hour.zero_pad(2)}:{local.minute.zero_pad(2)}"
}
