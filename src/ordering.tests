import random
import ./fake_disk { disk_with_rib, measured, replace_slices }
import ./sketches { clean }

with Fs, Disk, FileInfo, FileControl = disk_with_rib()

// Measures a rib with these slices, and returns their order. Each has to keep its own numbers.
fn order_of(names: [Text]) -> List<Text> {
  replace_slices(List.filled_by(names.size, i => clean("#".repeat(i + 1)).named(names[i])))
  rib = measured([50], 1)
  for slice in rib.slices {
    expect names[slice.section.total().bone[0] - 1] == slice.name
  }

  expect rib.total().bone[0] == names.size * (names.size + 1) / 2
  rib.slices.map(slice => slice.name)
}

// Any of the ways to write a count of hundredths. The same `lead` before each keeps their order.
fn spelled(edit rng: random.Rng, hundredths: Int, lead: Str) -> Text {
  sign = if hundredths < 0 or (hundredths == 0 and rng.chance(0.5)) { "-" } else { "" }
  var fraction = (hundredths.abs() % 100).zero_pad(2) + "0"
  while fraction.ends_with("0") and rng.chance(0.7) { _ = fraction.pop() }
  whole = "{sign}{"0".repeat(rng.below(3))}{lead}{hundredths.abs() / 100}"
  if fraction.is_empty() { whole } else { "{whole}.{fraction}" }
}

test "numbers in names sort by value" {
  names = ["0", "1", "02", "2a", "2b", "10", "a", "a00", "a9-2", "a9-10", "a010", "b1"]
  expect names.reversed().sorted_by(name => natural_key(name)) == names
}

test "decimal names go by value, however they're written and however long" (seed: Int) {
  var rng = random.new(seed)
  values = List.filled_by(1 + rng.below(12), _ => (rng.below(61) - 30) * [1, 5, 50][rng.below(3)])
  lead = "7".repeat(each(0, 60))
  names = Set.of(values).keys().sorted().map(value => spelled(edit rng, value, lead))
  expect order_of(names) == names
}

test "with a name that's no decimal, or a value twice, each run of digits is a whole number" {
  other =
    each("a", "+3", "--3", "-", "3.", "-.5", "3.1.4", "3e1", "3.-1", " 3", "٣", "1.50", "-0.0")
  names: List<Text> = ["-1", "-2", "0", "1.5", "1.25"]
  expect order_of(names + [other]).filter(name => name != other) == names
}

test "1.9 and 1.10 alone are read as decimals" {
  expect order_of(["1.9", "1.10"]) == ["1.10", "1.9"]
}
