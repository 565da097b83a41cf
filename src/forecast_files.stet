// Reads the lines of a forecast file, such as `40,ice,9,4,4,8`.
import ./climate { Positive, Ticks }
import ./components { Component }
import ./forecasts { Lines }

const most_ticks = 1_000_000_000

pub table Problem | message: LogLine {
  bad_interval    | "the interval must be 1 to 1000000"
  bad_component   | "the component must be ocean, air or ice"
  bad_ticks       | "ticks must be 0 to 1000000000"
  bad_count       | "expected ticks for each row, or one number for every row"
  repeated        | "an earlier line has the same interval and component"
}

// Adds one line of a file, which comes without its ending. Each component has this many `rows`.
pub fn add_line(edit lines: Lines, line: [u8], rows: Size) {
  if line.trim().is_empty() { return }
  fields = line.split(',').list()
  number = fields[0].parse_digits(10) else fail Problem.bad_interval
  interval = Positive.of(number) else fail Problem.bad_interval
  name = fields.get(1) else fail Problem.bad_component
  component = Component.from_name(name.utf8_lossy()) else fail Problem.bad_component
  row_ticks = fields[2..].map(field => parse_ticks(field))
  if row_ticks.size != 1 and row_ticks.size != rows { fail Problem.bad_count }
  if lines.has((interval, component)) { fail Problem.repeated }
  lines[(interval, component)] = row_ticks
}

fn parse_ticks(field: [u8]) -> Ticks {
  ticks = field.parse_digits(10) else fail Problem.bad_ticks
  if ticks > most_ticks { fail Problem.bad_ticks }
  ticks
}
