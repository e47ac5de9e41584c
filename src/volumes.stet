// Log volume tables, such as the Doyle, Scribner and International rules.
import ./units { Inches, LogLength }

// What a table measures in. Prices and costs are for `per_price` of these.
pub table Unit | per_price: Int | label: Str {
  board_feet   | 1000           | "board feet"
  cubic_feet   | 100            | "cubic feet"
  cords        | 1              | "cords"
  tons         | 1              | "tons"
}

pub type Volume = Decimal(3) where 0 <= it <= 100_000
pub type WholeInches = Int where 0 <= it <= 2000

// How a mill takes a log's small end to a whole inch. With `nearest`, a half goes up.
pub type Scaling = down | nearest

fn Scaling.whole_inches(self, small_end: Inches) -> Int {
  // No mill pays for more than half an inch that isn't there, and no owner loses a whole inch.
  claim small_end.units - 10 < 10 * result <= small_end.units + 5

  match self {
    :down => small_end.to_int(:down)
    :nearest => small_end.to_int(:half_up)
  }
}

// The volumes of logs with this small end inside the bark, one for each of the table's lengths.
pub data Row { diameter: WholeInches, volumes: List<Volume> }

pub data VolumeTable { unit: Unit, lengths: List<LogLength>, rows: List<Row> }
  where every i in 1..lengths.size { lengths[i - 1] < lengths[i] }, "lengths must rise",
    rows.size > 0, "must have a row",
    every i in 1..rows.size { rows[i].diameter == rows[i - 1].diameter + 1 },
    "must have a row for each inch, in rising order",
    every row in rows { row.volumes.size == lengths.size },
    "each row must have a volume for each length"

// The part of a table that's for one length.
pub type Column { smallest: WholeInches, volumes: List<Volume> }

internal fn VolumeTable.column(self, length: LogLength) -> Column? {
  claim (result is not none) == @lengths.has(length)
  claim if result is some(column) { is_column(self, length, column) }

  proof rows_by_inch(self)
  at = try @lengths.find(length)
  Column { smallest: @rows[0].diameter, volumes: @rows.map(row => row.volumes[at]) }
}

// Returns none for a log whose whole inch is off the table, since the closest row could be far from
// the truth.
pub fn Column.volume(self, small_end: Inches, scaling: Scaling) -> Volume? {
  @volumes.get(scaling.whole_inches(small_end) - @smallest)
}

// What a scaler reads from the table: the row for the whole inches, under the log's length.
pub spec fn listed_volume(
  table: VolumeTable,
  length: LogLength,
  small_end: Inches,
  scaling: Scaling,
) -> Volume? {
  row = try table.rows.find_where(row => is_scaled_as(row.diameter, small_end, scaling))
  table.rows[row].volumes[try table.lengths.find(length)]
}

// A 12-inch log is one of 12.0 to 12.9 inches, or to the nearest inch, one of 11.5 to 12.4.
spec fn is_scaled_as(inches: WholeInches, small_end: Inches, scaling: Scaling) -> Bool {
  tenths_over = small_end.units - 10 * inches
  match scaling {
    :down => 0 <= tenths_over <= 9
    :nearest => -5 <= tenths_over <= 4
  }
}

pub spec fn is_column(table: VolumeTable, length: LogLength, column: Column) -> Bool {
  every small_end: Inches, scaling: Scaling {
    column.volume(small_end, scaling) == listed_volume(table, length, small_end, scaling)
  }
}

proof fn rows_by_inch(table: VolumeTable) {
  claim every i in 0..table.rows.size { table.rows[i].diameter == table.rows[0].diameter + i }
}
