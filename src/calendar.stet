// Times and dates, as the command line and the report write them.
import time

// A time in UTC, to the second.
pub data RunTime { moment: Moment }

pub RunTime is Shown {
  fn text(self) -> Text { "{time.Timestamp.of(@moment).format_fixed(0)}" }
}

pub RunTime is FromText {
  misfit = "must be a time in UTC, written as 2027-03-01T00:00:00Z"

  // RFC 3339 has other forms too, such as offsets and fractions, which don't print as they're read.
  fn read(text: Str) -> RunTime? {
    given = RunTime { moment: try time.parse(text) }
    if "{given}" == text { given } else { none }
  }
}

// A Date ends with the year 9999, which a forecast can pass. The calendar repeats every 400 years.
pub fn date_after(moment: Moment, days: Int) -> Text {
  today = time.date(moment)
  if today.plus_days(days) is some(date) { return "{date}" }

  earlier = today.plus_days(days - 146_097) else panic("a forecast is for under 400 years")
  "{earlier.year + 400}-{earlier.month.zero_pad(2)}-{earlier.day.zero_pad(2)}"
}
