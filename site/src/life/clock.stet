// The valley's time, which passes in ticks of equal length.

pub const ticks_a_second = 30
pub const tick_seconds: F32 = 1.0 / 30.0

pub data Time { tick: Int = 0 }

pub fn Time.seconds(self) -> F32 { F32(@tick) * tick_seconds }
