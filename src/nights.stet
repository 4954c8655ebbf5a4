// Which night it is. A night is known by the date of its evening.
import time { Date }
import tzdata

// A guest who turns up in the small hours still needs a bed for the evening before.
const day_begins = 6h

pub fn night_at(moment: Moment, time_zone: Str) -> Date {
  city_zone = tzdata.load(time_zone) else panic("a zone is looked up before it's saved")

  // This goes back on the wall clock, so a change of the clocks doesn't move the night's end.
  city_zone.to_local(moment).plus(-day_begins)?.date else panic("the clock is in range")
}
