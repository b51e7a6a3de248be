// A whole project in a file, to keep or to send to someone.
import json
import time
import ./chainage
import ./entry { check_not_in_future }
import ./mistake { Mistake }
import ./project { Project }
import ./span_entry { check_on_road }

pub fn write(saved: Project) -> Text { json.encode(saved) }

// A file may have been edited by hand, so its readings and key stretches are checked like typed
// ones. But a year that's too early is let in, since refusing it would lock up a road that was
// saved so.
pub fn read(text: Str, today: time.Date) -> Project fails Mistake {
  claim if succeeds {
    every reading in result.readings {
      reading.date <= today and reading.span.to <= result.road.length
    }
  }

  claim if succeeds {
    every stretch in result.key_stretches { stretch.to <= result.road.length }
  }

  opened = json.try_decode<Project>(text)
    else fail Mistake { text: "That isn't a road saved from this page." }
  for reading in opened.readings {
    {
      check_on_road(reading.span.to, opened.road.length)
      check_not_in_future(reading.date, today)
    } catch mistake {
      fail Mistake {
        text: "The reading from {chainage.write_span(reading.span)} is wrong. {mistake.text}",
      }
    }
  }

  for stretch in opened.key_stretches {
    check_on_road(stretch.to, opened.road.length) catch mistake {
      fail Mistake {
        text: "The key stretch from {chainage.write_span(stretch)} is wrong. {mistake.text}",
      }
    }
  }

  opened
}
