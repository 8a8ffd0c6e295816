// How a command ends. As with grep, 1 is a plain no, and trouble has other codes.
pub table Outcome | exit_code: u8 {
  success         | 0
  nothing_known   | 1
  unmatched       | 1
  mismatch        | 1
  error           | 2
  no_verdict      | 3
}
