// A file that a hearing should have by now, and doesn't.
pub table Lack | title: Str {
  delegation   | "Needs a delegation"
  minutes      | "No minutes"
}
