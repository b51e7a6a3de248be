// The gravel's settings as a person typed them.
import unicode
import ./gravel { Depth, Gravelling, Load, Percent, Tenths, Thickness, Width }
import ./mistake { Mistake }

pub data GravelEntry {
  width: Text,
  full_depth: Text,
  thinnest_layer: Text,
  allowance: Text,
  tipper: Text,
}

pub fn GravelEntry.of(gravelling: Gravelling) -> GravelEntry {
  GravelEntry {
    width: "{gravelling.width}",
    full_depth: "{gravelling.full_depth}",
    thinnest_layer: "{gravelling.thinnest_layer}",
    allowance: "{gravelling.allowance}",
    tipper: "{gravelling.tipper}",
  }
}

// `mark` is the decimal mark of the person's language, which is taken as well as a point.
pub fn GravelEntry.read(self, mark: Str) -> Gravelling fails Mistake {
  Gravelling {
    width: allowed(
      Tenths.read(respelled(@width, mark)),
      it => Width.of(it),
      "The width has to be from 2 to 15 m, with one decimal at most.",
    ),
    full_depth: allowed(
      read_whole(@full_depth, mark),
      it => Depth.of(it),
      "The full gravel depth has to be a whole number from 50 to 300 mm.",
    ),
    thinnest_layer: allowed(
      read_whole(@thinnest_layer, mark),
      it => Thickness.of(it),
      "The thinnest layer has to be a whole number from 10 to 200 mm.",
    ),
    allowance: allowed(
      read_whole(@allowance, mark),
      it => Percent.of(it),
      "The extra for compaction has to be a whole number from 0 to 100%.",
    ),
    tipper: allowed(
      read_whole(@tipper, mark),
      it => Load.of(it),
      "The tipper load has to be a whole number from 1 to 30 m³.",
    ),
  }
}

// A setting gets the same refusal whether it isn't a number or is outside its limits. The caller
// reads the number, since the prover can't follow a function that reads any kind of Decimal.
fn allowed<N, T: Owned>(number: N?, within_limits: pure fn(N) -> T?, refusal: Str) -> T
    fails Mistake {
  if number is some(typed) and within_limits(typed) is some(setting) { return setting }
  fail Mistake { text: refusal }
}

// Reading a Decimal takes spare zeros after the point, and never rounds.
type Whole = Decimal(0)

fn read_whole(typed: Str, mark: Str) -> Int? { Whole.read(respelled(typed, mark))?.units }

// Writes a number with a point and the digits 0 to 9, whatever script it was typed in.
fn respelled(typed: Str, mark: Str) -> Text {
  var plain = ""
  for letter in unicode.trim(typed).replace(mark, ".").chars {
    if unicode.digit_value(letter) is some(digit) {
      plain.add("{digit}")
    } else {
      plain.push_char(letter)
    }
  }

  plain
}

expect read_whole(" ٧٫٠ ", "٫") == 7 and read_whole("70", ".") == 70

test "settings that are left alone read back as they were" (gravelling: Gravelling) {
  expect GravelEntry.of(gravelling).read(each(".", ",")) == gravelling
}
