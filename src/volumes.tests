fn doyle() -> VolumeTable {
  VolumeTable {
    unit: :board_feet,
    lengths: [8, 16],
    rows: [Row { diameter: 10, volumes: [18, 36] }, Row { diameter: 11, volumes: [25, 49] }],
  }
}

fn volume_of(length: LogLength, small_end: Inches, scaling: Scaling = :down) -> Volume? {
  column = try doyle().column(length)
  column.volume(small_end, scaling)
}

test "a log is scaled by its length and the whole inches of its small end" {
  expect volume_of(8, 10) == 18
  expect volume_of(16, 10.9) == 36
  expect volume_of(16, 11) == 49
  expect volume_of(8, 11.9) == 25
}

test "a log that's off the table has no volume" {
  expect volume_of(16, 9.9) is none
  expect volume_of(16, 12) is none
  expect volume_of(12, 10) is none
}

test "to the nearest inch, a half goes up, whether the inch below is odd or even" {
  expect volume_of(16, each(9.5, 10, 10.4), :nearest) == 36
  expect volume_of(16, each(10.5, 11, 11.4), :nearest) == 49
  expect volume_of(16, each(0, 9.4, 11.5, 2000), :nearest) is none
}
