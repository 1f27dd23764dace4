test bits_between {
  1, 4    => 0b1110
  -9, 2   => 0b11
  63, 200 => 0x8000_0000_0000_0000
  0, 64   => 0xffff_ffff_ffff_ffff
  5, 5    => 0
  64, 70  => 0
}
