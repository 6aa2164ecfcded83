// The expedition's time, which is counted in whole hours from the launch.

pub type Hour = Size

pub const watch_hours = 4
pub const launch_time = 8
pub const nightfall = 20
pub const sunrise = 5

// The hour on the clock, from 0 to 23.
pub fn time_of_day(hour: Hour) -> Int { (hour + launch_time) % 24 }

pub fn day(hour: Hour) -> Int { (hour + launch_time) / 24 + 1 }

pub fn is_daylight(hour: Hour) -> Bool { sunrise <= time_of_day(hour) < nightfall }

pub fn clock_text(hour: Hour) -> Text { "{time_of_day(hour).zero_pad(2)}:00" }

expect (day(0), clock_text(0)) == (1, "08:00")
expect (day(16), clock_text(16)) == (2, "00:00")
expect is_daylight(11) and not is_daylight(12)
