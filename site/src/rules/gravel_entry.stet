// The gravel's settings as a person typed them.
import unicode
import ./gravel { Depth, Gravelling, Load, Meters, Percent, Thickness, Width }
import ./mistake { Mistake }

pub data GravelEntry {
  width: Text,
  full_depth: Text,
  thinnest_layer: Text,
  allowance: Text,
  tipper: Text,
}

pub fn GravelEntry.of(gravelling: Gravelling) -> GravelEntry {
  GravelEntry {
    width: "{gravelling.width}",
    full_depth: "{gravelling.full_depth}",
    thinnest_layer: "{gravelling.thinnest_layer}",
    allowance: "{gravelling.allowance}",
    tipper: "{gravelling.tipper}",
  }
}

// `mark` is the decimal mark of the person's language, which is taken as well as a point.
pub fn GravelEntry.read(self, mark: Str) -> Gravelling fails Mistake {
  some(some(width)) = Meters.read(respelled(@width, mark)).map(it => Width.of(it))
    else fail Mistake { text: "The width has to be from 2 to 15 m, with one decimal at most." }
  some(some(full_depth)) = read_whole(@full_depth, mark).map(it => Depth.of(it))
    else fail Mistake { text: "The full gravel depth has to be a whole number from 50 to 300 mm." }
  some(some(thinnest_layer)) = read_whole(@thinnest_layer, mark).map(it => Thickness.of(it))
    else fail Mistake { text: "The thinnest layer has to be a whole number from 10 to 200 mm." }
  some(some(allowance)) = read_whole(@allowance, mark).map(it => Percent.of(it))
    else fail Mistake { text: "The extra for compaction has to be a whole number from 0 to 100%." }
  some(some(tipper)) = read_whole(@tipper, mark).map(it => Load.of(it))
    else fail Mistake { text: "The tipper load has to be a whole number from 1 to 30 m³." }

  Gravelling { width, full_depth, thinnest_layer, allowance, tipper }
}

// Reading a Decimal takes spare zeros after the point, and never rounds.
type Whole = Decimal(0)

fn read_whole(typed: Str, mark: Str) -> Int? { Whole.read(respelled(typed, mark))?.units }

// Writes a number with a point and the digits 0 to 9, whatever script it was typed in.
fn respelled(typed: Str, mark: Str) -> Text {
  var plain = ""
  for letter in unicode.trim(typed).replace(mark, ".").chars {
    if unicode.digit_value(letter) is some(digit) {
      plain.add("{digit}")
    } else {
      plain.push_char(letter)
    }
  }

  plain
}

expect read_whole(" ٧٫٠ ", "٫") == 7 and read_whole("70", ".") == 70

test "settings that are left alone read back as they were" (gravelling: Gravelling) {
  expect GravelEntry.of(gravelling).read(each(".", ",")) == gravelling
}
