fn doyle() -> VolumeTable {
  VolumeTable {
    unit: :board_feet,
    lengths: [8, 16],
    rows: [Row { diameter: 10, volumes: [18, 36] }, Row { diameter: 11, volumes: [25, 49] }],
  }
}

fn volume_of(length: LogLength, small_end: Inches) -> Volume? {
  column = try doyle().column(length)
  column.volume(small_end)
}

test "a log is scaled by its length and the whole inches of its small end" {
  expect volume_of(8, 10) == 18
  expect volume_of(16, 10.9) == 36
  expect volume_of(16, 11) == 49
  expect volume_of(8, 11.9) == 25
}

test "a log that's off the table has no volume" {
  expect volume_of(16, 9.9) is none
  expect volume_of(16, 12) is none
  expect volume_of(12, 10) is none
}
