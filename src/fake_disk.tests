// A disk that has one specimen, in rib/, and helpers for the tests that measure it.
import system { FakeDisk }
import ./measuring { measure }
import ./refusals { Refused }
import ./section { Plan }
import ./sketches { File, Sketch, drawn_file, rib_files }
import ./specimen { Specimen }

// Each file that uses these helpers needs this line too.
with Fs, Disk, FileInfo, FileControl = disk_with_rib()

// Slice 9 has a line for its outline, and a damaged corner.
pub fn disk_with_rib() -> FakeDisk {
  files: List<File> = [
    drawn_file("rib/slices/s10.pgm", "99 91"),
    drawn_file("rib/outlines/s10.pgm", "## ##"),
    drawn_file("rib/slices/s9.pgm", "999 959 999"),
    drawn_file("rib/outlines/s9.PGM", "### #.# ###"),
    drawn_file("rib/damage/s9.pgm", "#.. ... ..."),
    ("rib/slices/.DS_Store", []),
  ]

  var disk = FakeDisk.new()
  for (path, bytes) in files { disk.files[path] = bytes }
  disk
}

// Makes these the specimen's only slices.
pub fn replace_slices(slices: [Sketch]) {
  Fs.files.clear()
  for (path, bytes) in rib_files("rib", slices) { Fs.files[path] = bytes }
}

pub fn measured(cutoffs: [u16], ring_count: Int) -> Specimen {
  measure("rib", Plan { cutoffs, ring_count })
}

pub fn refusal(cutoff: u16 = 50) -> Text {
  _ = measured([cutoff], 1) catch Refused(e) { return "{e.path}: {e.reason}" }
  "accepted"
}
