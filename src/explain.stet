// Says in words why a day costs what it does.
import ./calendar { Day }

pub fn day(day: Day) -> Text { day.waiver?.phrase else "on hire" }
