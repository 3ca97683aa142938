// The warning levels, in the order of the board's columns. A move to a level of lower urgency is a
// stand-down.
pub table Level | label: Str | urgency: Int | meaning: Str {
  normal        | "Normal"   | 0            | "No flood in sight"
  watch         | "Watch"    | 2            | "A flood is possible"
  warning       | "Warning"  | 3            | "A flood is coming, or here"
  receding      | "Receding" | 1            | "The worst has passed"
}
