// The brightness cutoffs to test, as they're written on the command line.

pub type Cutoffs { pub readonly values: List<u16> } where values.size > 0

pub Cutoffs is Shown, FromText {
  misfit = "must be brightnesses from 0 to 65535, as in 90,110,130 or 90-150/15"

  fn text(self) -> Text { @values.map(value => "{value}").join(",") }
  fn read(text: Str) -> Cutoffs? { parse(text) }
}

// Returns the cutoffs in rising order, each once.
fn parse(text: Str) -> Cutoffs? {
  var values = List<u16>()
  for item in text.split(',') {
    (range, step_text) = item.cut('/')
    (low_text, high_text) = range.cut('-')
    low = try brightness(low_text)
    if high_text is none and step_text is none {
      values.push(low)
      continue
    }

    high = try brightness(try high_text)
    step = try brightness(step_text else "1")
    if low > high or step == 0 { return none }

    // The top of a range is tested even if the steps miss it, since it's likeliest to disagree.
    for value in Int(low)..Int(high) by Int(step) { values.push(u16(value)) }
    values.push(high)
  }

  values.sort()
  values.dedup()
  Cutoffs { values }
}

fn brightness(text: Str) -> u16? { u16.of(try text.parse_digits(10)) }

fn listed(text: Str) -> Text? { parse(text).map(cutoffs => cutoffs.text()) }

expect listed("130,90,110,90") == "90,110,130"
expect listed("90-150/30") == "90,120,150"
expect listed("90-150/50,7") == "7,90,140,150"
expect listed("65533-65535") == "65533,65534,65535"
expect listed("0-0/9") == "0"

expect listed(each("", "9,", "-9", "9-", "9/3", "9-3", "3-9/0", "3-9/", "65536", "1.5", "a"))
  is none
