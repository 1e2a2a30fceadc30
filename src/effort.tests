test "effort runs out when all of it is spent, and again after a sixteenth more" {
  var effort = Effort(160)
  effort.spend(:link, 9)
  effort.spend(:ask, 15)
  expect not effort.has_run_out()
  effort.spend(:ask)
  expect effort.has_run_out() and effort.stage is :working

  // What was overspent isn't carried over.
  effort.spend(:address_set)
  effort.start_winding_up()
  effort.spend(:ask, 9)
  expect not effort.has_run_out()
  effort.spend(:ask)
  expect effort.has_run_out() and effort.stage is :winding_up

  effort.abandon()
  expect not effort.has_run_out()
}

test "scans cost the same, however they're divided" (sizes: List<u8>) {
  var effort = Effort(0)
  for size in sizes { effort.spend_on_scan(size) }
  expect effort.left == -(sizes.sum(size => Int(size)) / 8)
}

type Change = push(u8) | pop | clear

test "a worklist is charged for just what's in it" (changes: List<Change>) {
  var effort = Effort(0), worklist = Worklist<u8>(:queued_answer), model = List<u8>()
  for change in changes {
    match change {
      :push(item) => {
        worklist.push(item, edit effort)
        model.push(item)
      }
      :pop => { expect worklist.pop(edit effort) == model.pop() }
      :clear => {
        worklist.clear(edit effort)
        model.clear()
      }
    }

    expect effort.left == -16 * model.size
  }
}
