test first {
  1  => 0b1
  5  => 0b11111
  64 => 0xffff_ffff_ffff_ffff
}

test "each core of a mask is visited once, in order" (mask: Mask) {
  var visited = List<Int>()
  each_core(mask, core => visited.push(core))
  expect visited == List.filled_by(64, core => core).filter(core => (mask >> core) % 2 == 1)
}
