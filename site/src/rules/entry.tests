import ./fixtures { reading }

const good = Entry {
  measure: :ditches,
  from: "0+100",
  to: "1 km",
  amount: " 100",
  date: "2026-11-09",
}

fn read_on_the_ninth(entry: Entry) -> Reading {
  entry.read(1000, time.Date.of(2026, 11, 9) else panic("that's a date"))
}

fn mistake(entry: Entry) -> Text {
  _ = read_on_the_ninth(entry) catch found { return found.text }
  ""
}

test "a reading may reach the end of the road, the measure's limit and today" {
  expected = reading(:ditches, 100, 1000, 100, day: 9)
  expect read_on_the_ninth(good) == expected
  expect read_on_the_ninth(Entry { ..good, date: "9/11/2026" }) == expected
  expect read_on_the_ninth(Entry.of(expected)) == expected
}

test "each mistake is named" {
  expect mistake(Entry { ..good, from: "" }) == "Write the start as 2+350, 2350 or 2.35 km."
  expect mistake(Entry { ..good, to: "0.9" }) == "Write the end as 2+350, 2350 or 2.35 km."
  expect mistake(Entry { ..good, to: "100" }) == "The end has to be further along than the start."
  expect mistake(Entry { ..good, to: "1001" }) == "The road ends at 1+000."
  expect mistake(Entry { ..good, date: "2026-11-10" }) == "The day of the survey is in the future."
  for date in ["", " ", "\u{a0}"] {
    expect mistake(Entry { ..good, date }) == "Give the day of the survey."
  }

  for date in ["31/11/2026", "9/11/26", "9 Nov"] {
    expect mistake(Entry { ..good, date })
      == "“{date}” can't be read as a day. Write it as 14/10/2026 (day first) or 2026-10-14."
  }

  for date in ["0026-11-09", "9/11/0202", "1899-12-31"] {
    expect mistake(Entry { ..good, date }) == "Write the year of the survey in full, as in 2026."
  }

  expect mistake(Entry { ..good, date: "1900-01-01" }) == ""
  for amount in ["", "101", "-1", "4.5"] {
    expect mistake(Entry { ..good, amount })
      == "Ditch blockage has to be a whole number, from 0 to 100%."
  }
}

test "a start or an end past 200 km is told what one just past the road's end is" {
  for (far, further) in [
    (Text("1001"), Text("1002")),
    ("200+001", "200+002"),
    ("250 km", "250.001 km"),
    ("250000", "9".repeat(30)),
    ("250000", "{"9".repeat(30)} km"),
  ] {
    expect mistake(Entry { ..good, to: far }) == "The road ends at 1+000."
    expect mistake(Entry { ..good, from: far, to: further }) == "The road ends at 1+000."
    for (from, to) in [(far, good.to), (far, far), (further, far)] {
      expect mistake(Entry { ..good, from, to })
        == "The end has to be further along than the start."
    }
  }
}
