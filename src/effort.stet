// Counts a survey's effort, which is what keeps it within its time and memory, whatever the image.
//
// Paths can be tangled so as to have billions of cases. So work has to be charged if it can come up
// more than a few times for each address, and so does anything that such work keeps or queues. Give
// it a row in `Work`, and spend that where it's done. tracer_stages.stet says when the effort is
// checked, and what happens once it has run out.

pub const max_effort = 150_000_000

// Effort is counted in steps. Memory costs more, for an entry of up to about 30 bytes or 100.
const step = 1
const small_entry = 4 * step
const entry = 16 * step

// This many entries can be looked through in one step.
const scans_per_step = 8

pub table Work    | cost: Size {
  // These only take time.
  ask             | step
  answer          | step  // adding one, or passing it on again
  skip_call       | step  // an edge into a routine, when tracing back to the routine's start
  explore         | step  // an instruction of a routine, or a target of its jump
  cross_jump      | 2 * step
  slow_lookup     | 2 * step  // one that misses the processor's cache

  // These are kept until the survey ends.
  finding         | entry  // a question or an answer, for a page of addresses
  link            | entry
  entrance        | entry
  caller          | 2 * entry  // with the run that it may start
  run_result      | entry
  target          | 2 * small_entry  // with its place in the report
  reader          | small_entry      // of a constant byte
  address_set     | 80 * entry       // with a bit for each address

  // These are given back when they leave their `Worklist`.
  queued_question | small_entry
  queued_answer   | entry
  queued_call     | entry
  queued_onward   | small_entry
}

pub type Stage = working | winding_up | abandoned

pub type Effort {
  pub readonly stage: Stage = :working,
  left: Int,  // in this stage, which may overspend before it's next checked
  to_wind_up: Size,
  unpaid_scans: Size = 0,  // too few to make a step
}

pub fn Effort.new(limit: Size) -> Effort { Effort { left: limit, to_wind_up: limit / 16 } }

pub fn Effort.spend(edit self, work: Work, times: Size = 1) { @left -= work.cost * times }

pub fn Effort.spend_on_scan(edit self, entries: Size) {
  scans = @unpaid_scans + entries
  @left -= scans / scans_per_step
  @unpaid_scans = scans % scans_per_step
}

// The last stage has no limit, since it only takes a few steps for each address.
pub fn Effort.has_run_out(self) -> Bool { @left <= 0 and @stage is not :abandoned }

pub fn Effort.start_winding_up(edit self) { (@stage, @left) = (:winding_up, @to_wind_up) }

pub fn Effort.abandon(edit self) { @stage = :abandoned }

// Work that's waiting, and is charged for while it does. The latest is taken first.
pub type Worklist<T> { work: Work, items: List<T> }

pub fn Worklist.new<T>(work: Work) -> Worklist<T> { Worklist { work, items: [] } }

pub fn Worklist.push(edit self, take item: T, edit effort: Effort) {
  effort.left -= @work.cost
  @items.push(item)
}

pub fn Worklist.pop(edit self, edit effort: Effort) -> T? {
  item = try @items.pop()
  effort.left += @work.cost
  item
}

pub fn Worklist.clear(edit self, edit effort: Effort) {
  effort.left += @work.cost * @items.size
  @items = []
}
