// The arithmetic of bits and digits that the counter's claims rest on.
part of counter

proof fn zero_has_no_bits(b: Int) {
  about bit(0, b)
  claim bit(0, b) == 0
}

proof fn setting_a_bit(byte: u8, place: Int) {
  require 0 <= place < 8
  claim every b in 0..8 {
    bit(byte | u8(1 << place), b) == if b == place { 1 } else { bit(byte, b) }
  }
}
