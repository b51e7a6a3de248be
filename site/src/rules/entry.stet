// A reading as a person typed it, in a form or in a spreadsheet.
import time
import ./chainage
import ./mistake { Mistake }
import ./span { Meter }
import ./span_entry { read_span }
import ./survey { Measure, Reading }

pub data Entry {
  measure: Measure,
  from: Text = "",
  to: Text = "",
  amount: Text = "",
  date: Text = "",
}

pub fn Entry.of(reading: Reading) -> Entry {
  Entry {
    measure: reading.measure,
    from: chainage.write(reading.span.from),
    to: chainage.write(reading.span.to),
    amount: "{reading.amount}",
    date: "{reading.date}",
  }
}

pub fn Entry.read(self, road_length: Meter, today: time.Date) -> Reading fails Mistake {
  // A reading with a mistyped year would overrule every survey until that year came, or else give
  // way to the surveys that it's meant to replace.
  claim if succeeds { result.date <= today and result.date.year >= 1900 }
  claim if succeeds { result.span.to <= road_length }

  span = read_span(@from, @to, road_length)
  amount = @amount.trim().to_int() else -1
  if amount < 0 or amount > @measure.limit {
    fail Mistake {
      text: "{@measure.label} has to be a whole number, from 0 to {@measure.write(@measure.limit)}.",
    }
  }

  day = @date.trim()
  if day.is_blank() { fail Mistake { text: "Give the day of the survey." } }
  date = read_date(day) else fail Mistake {
    text: "“{day}” can't be read as a day. Write it as 14/10/2026 (day first) or 2026-10-14.",
  }

  check_not_in_future(date, today)

  // A browser's date field takes "26" for the year 26.
  if date.year < 1900 {
    fail Mistake { text: "Write the year of the survey in full, as in 2026." }
  }

  Reading { measure: @measure, span, amount, date }
}

pub fn check_not_in_future(date: time.Date, today: time.Date) fails Mistake {
  claim succeeds == (date <= today)

  if date > today {
    fail Mistake { text: "The day of the survey is in the future." }
  }
}

// A spreadsheet in Kenya saves dates with the day first, as in 14/10/2026.
fn read_date(text: Str) -> time.Date? {
  [day, month, year] = text.split('/').list() else return time.Date.parse(text)
  time.Date.parse("{year}-{month.pad_start(2, fill: '0')}-{day.pad_start(2, fill: '0')}")
}
