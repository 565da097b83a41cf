// Writes the reports that other programs and later runs can read. They only use a run's plans and
// timings, which faults don't change.
import ./components { Component }
import ./ledgers { Timings }

// Returns a forecast file that says what each row took.
pub fn timings(taken: [Timings]) -> Text {
  var text = ""
  for at, row_ticks in taken {
    for component in Component.all {
      text.add("{at + 1},{component}")
      for ticks in row_ticks.at(component) { text.add(",{ticks}") }
      text.add("\n")
    }
  }

  text
}
