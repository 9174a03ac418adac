// A file's bytes, which are read a piece at a time, and only if they're needed.
import io
import system { Disk }

pub type Source = open(file: io.File, opened: io.Stat) | held(List<u8>)

// Anything without a known size is read whole, or else fails with its reason, as a folder does.
pub fn open(path: Path) -> Source {
  file = io.open(path)
  stat = file.stat()
  if stat.kind is :file and stat.size > 0 { :open(file, stat) } else { :held(file.read_all()) }
}

pub fn Source.size(self) -> Size {
  match self {
    :open(_, opened) => opened.size
    :held(bytes) => bytes.size
  }
}

// Fills `into` with the bytes from offset `at` on, which have to be within `size()`.
pub fn Source.read_into(self, at: Size, edit into: [u8]) {
  match self {
    // Unlike `file.read_at`, this blocks. The core has nothing else to do, and a later slice's
    // failure can't cancel the read, and so hide this slice's.
    :open(file, _) => match Disk.read_at(file.handle, at, edit into) {
      :ok(size) => if size < into.size { fail file.error(:changed) }
      :failed(reason) => fail file.error(reason)
    }
    :held(bytes) => into.copy_from(bytes[at..at + into.size])
  }
}

// Returns `size` bytes from offset `at`, or fewer if the file ends first.
pub fn Source.read_up_to(self, at: Size, size: Size) -> List<u8> {
  if at >= @size() { return [] }
  var bytes = List.filled(min(size, @size() - at), u8(0))
  @read_into(at, edit bytes)
  bytes
}

// Call this after the last read. Pieces of two versions of a file would give plausible numbers.
pub fn Source.check_unchanged(self) {
  if self is :open(file, opened) and file.stat() != opened { fail file.error(:changed) }
}
