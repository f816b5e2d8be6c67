// The valley's time, which passes in ticks of equal length.
import shading { smoothstep }

pub const ticks_a_second = 30
pub const tick_seconds: F32 = 1.0 / 30.0
pub const ticks_a_day = 36 * ticks_a_second

// A day begins at dawn, and night falls this many ticks later.
pub const dusk = 27 * ticks_a_second

pub data Time { tick: Int = 0 }

pub fn Time.seconds(self) -> F32 { F32(@tick) * tick_seconds }

// The first day is day 1.
pub fn Time.day(self) -> Int { @tick / ticks_a_day + 1 }

pub fn Time.since_dawn(self) -> Int { @tick % ticks_a_day }

pub fn Time.is_night(self) -> Bool { @since_dawn() >= dusk }

// 0 in daylight and 1 in the dead of night.
pub fn Time.darkness(self) -> F32 {
  tick = F32(@since_dawn())
  smoothstep(F32(dusk - 70), F32(dusk + 80), tick)
    * smoothstep(F32(ticks_a_day), F32(ticks_a_day - 70), tick)
}

expect not Time { tick: dusk - 1 }.is_night() and Time { tick: dusk }.is_night()
expect Time { tick: ticks_a_day }.day() == 2 and not Time { tick: ticks_a_day }.is_night()
