// The three views of a trial. Only the whole dome can gain time on the sky.

pub table Scope | title: Str                  | gain_title: Str {
  as_ticked     | "Whole dome, as ticked"     | "Time on the sky"
  always_in_use | "Whole dome, always in use" | "Time on the sky"
  alone         | "This limit alone"          | "Time this limit allows"
}
