// Puts slices in order along the rib, by their names.

// Names go by value if all are decimal numbers and no two are equal, as 1.1 and 1.10 would be.
pub fn along_the_rib<T: Copy>(slices: [T], name: fn(T) -> Str) -> List<T> {
  claim is_permutation(result, slices)

  places = slices.map(slice => name(slice).size).max() else return []
  values = slices.filter_map(slice => decimal_key(name(slice), places))
  if Set.of(values).size == slices.size {
    slices.sorted_by(slice => decimal_key(name(slice), places) else panic("each has a value"))
  } else {
    slices.sorted_by(slice => natural_key(name(slice)))
  }
}

const digits = ascii_set("0123456789")

pub fn is_digits(text: Str) -> Bool { not text.is_empty() and text.skip(0, digits) == text.size }

// A key by which decimal numbers compare exactly: `places` digits on each side of the point, every
// one with the number's sign. Any other name has none.
fn decimal_key(name: Str, places: Size) -> List<i8>? {
  (whole, after_point) = name.trim_prefix("-").cut('.')
  fraction = after_point else "0"
  if not (is_digits(whole) and is_digits(fraction)) { return none }

  sign = if name.starts_with("-") { -1 } else { 1 }
  padded = whole.pad_start(places, '0') + fraction.pad_end(places, '0')
  padded.bytes.map(digit => i8(sign * Int(digit - '0')))
}

// A key by which "rib9" sorts before "rib10": each number is written after its count of digits.
fn natural_key(name: [u8]) -> List<u8> {
  var key = List<u8>(), at: Size = 0
  while at < name.size {
    end = name.skip(at, digits)
    if end == at {
      key.push(name[at])
      at += 1
    } else {
      number = name[name.skip(at, "0")..end]
      key.extend(concat([number.size.zero_pad(4), number]))
      at = end
    }
  }

  key
}
