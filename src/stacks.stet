// A stack is a TIFF file that holds more than one picture. It's refused, since only its first would
// be measured. A file is taken for one if any of these holds:
//
// - It has a second directory.
// - It has a description by ImageJ that counts more than one image.
// - The bytes that nothing points to could hold another picture.
//
// The reader checks each as soon as it can, so a stack is called one whatever is wrong further on.
import ./picture { Problem }
import ./spans { Span, covered_size }

// A directory ends with the offset of the next, which is 0 if there's none.
pub fn check_next_directory(offset: Size) {
  if offset != 0 { fail Problem.several }
}

// This tells of a stack even if the rest of it has been cut off.
pub fn check_description(description: [u8]) {
  text = description[..description.find_or_end(0)]
  if not text.starts_with("ImageJ=") { return }
  for line in text.replace("\r\n", "\n").split('\n') {
    if line.strip_prefix("images=") is some(count) and is_above_one(count) { fail Problem.several }
  }
}

// A number may have any count of digits.
fn is_above_one(number: [u8]) -> Bool {
  digits = number[number.skip(0, "0")..]
  digits.all(byte => byte.is_digit()) and digits != "" and digits != "1"
}

// Fewer spare bytes than this are taken for padding, however small the picture is.
const padding_limit = 4096

// Some programs give a stack just one directory, and each has its own way to tell of the rest.
//
// `metadata` is the header, the directory and its values. `strips` is none if they're damaged, and
// then the picture is taken to cover as many other bytes as it could.
pub fn check_room(file_size: Size, metadata: [Span], picture_size: Size, strips: List<Span>?) {
  unplaced = if strips is none { picture_size } else { 0 }
  spare = file_size - covered_size(copy metadata + (strips else []), file_size) - unplaced
  if spare >= max(picture_size, padding_limit) { fail Problem.several }
}
