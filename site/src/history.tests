test "Undo's history forgets no job, however many there are" (jobs: u16) {
  var steps = new_history<Int>(), now = Int(jobs)
  for before in 0..jobs { steps.record(before) }
  while steps.can_undo() { steps.undo(edit now) }
  expect now == 0
}
