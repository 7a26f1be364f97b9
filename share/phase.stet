// Where a hearing has got to. It follows from what's saved and the time, so it isn't saved itself.
pub table Phase | title: Str         | tone: Literal {
  wanted        | "Needs a lawyer"   | "hue-2"
  missed        | "Passed uncovered" | "danger"
  covered       | "Lawyer hired"     | "success"
  report_due    | "Report due"       | "warning"
  to_pay        | "Fee owed"         | "hue-1"
  paid          | "Paid"             | ""
  not_attended  | "Not attended"     | "danger"
  canceled      | "Canceled"         | ""
}
