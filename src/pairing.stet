// Finds each slice's files in a specimen's folder, which has slices/, outlines/ and damage/ in it.
// A slice's outline and damage mask have its name, though their endings may differ.
import io
import ./ordering { is_digits }
import ./refusals { Refused }

// One slice's name, and the names of its files.
pub type Files {
  pub readonly name: Text,
  pub readonly scan: Text,
  pub readonly outline: Text,
  pub readonly damage: Text?,
}
  // A mask is used only for the slice that has its name.
  claim is_named(@scan, @name) and is_named(@outline, @name)
  claim if @damage is some(mask) { is_named(mask, @name) }

// Whether a file has this name, with nothing after it but a picture's ending.
spec fn is_named(file: [u8], name: [u8]) -> Bool {
  name.is_prefix_of(file) and any ending in ["", ".pgm", ".pnm", ".tif", ".tiff"] {
    file[name.size..].equals_no_case_ascii(ending)
  }
}

// damage/ has to exist even if it's empty, and a mask without a slice is refused. Otherwise a slip
// in a name would have a damaged area counted as bone or cavity.
pub fn pair_files(folder: Path) -> List<Files> {
  scans = files_by_name("{folder}/slices")
  if scans.is_empty() {
    fail Refused { path: "{folder}/slices", reason: "it has no slices" }
  }

  outlines = masks_by_name("{folder}/outlines", scans)
  damage = masks_by_name("{folder}/damage", scans)

  var paired = List<Files>()
  for name, scan in scans {
    outline = outlines.get(name)
      else fail Refused { path: "{folder}/slices/{scan}", reason: "it has no outline" }
    paired.push(Files { name, scan, outline, damage: damage.get(name) })
  }

  ordering.along_the_rib(paired, files => files.name)
}

fn masks_by_name(folder: Path, scans: Map<Text, Text>) -> Map<Text, Text> {
  found = files_by_name(folder)
  for name, file in found {
    if not scans.has(name) {
      fail Refused { path: "{folder}/{file}", reason: "it has no slice" }
    }
  }

  found
}

// The files that aren't hidden, by their slice names.
fn files_by_name(folder: Path) -> Map<Text, Text> {
  claim if succeeds {
    every name, file in result { is_named(file, name) }
  }

  var found = Map<Text, Text>()
  for file in io.list_names(folder) {
    name = slice_name(file)
    if name.strip_prefix(".") is some(rest) and is_digits(rest) {
      reason = "its name is just a point and digits, so put a 0 first, as in 0{file}"
      fail Refused { path: "{folder}/{file}", reason }
    }

    if file.starts_with(".") { continue }
    if found.get(name) is some(other) {
      fail Refused { path: "{folder}/{file}", reason: "it's for the same slice as {other}" }
    }

    found[name] = file
  }

  found
}

// Only a picture's ending is dropped, since a name such as 1.25 may have a point of its own.
fn slice_name(file: Str) -> Str {
  for ending in [".pgm", ".pnm", ".tif", ".tiff"] {
    if file.last_bytes(ending.size).equals_no_case_ascii(ending) {
      return file[..file.size - ending.size]
    }
  }

  file
}
