// What a reader's record holds before it's filled in.
//
// A layout never rests on that, so it's usually `:blank`. But the record is taken to be empty, so a
// reader that looks at it is also traced with zeros there, in case it then rejects every record.
// All that such a trace does differently is here.
part of reduce

fn Tracer.unread_value(self) -> Value {
  if @is_record_empty { :zero } else { :blank }
}

// Floats aren't worked out, except to keep an empty record's zeros through a change of units.
fn Tracer.is_zero_on_empty_record(self, value: Value) -> Bool {
  @is_record_empty and value is :integer(0) | :literal("0", _)
}

// A group's first round may already reject the empty record. If it doesn't return, it's undone.
fn Tracer.first_round_on_empty_record(
  edit self,
  source: Loop,
  course: Course,
  site: Site,
) -> Flow? {
  if not @is_record_empty or (try @fixed(course.rounds)) <= max_written_out { return none }
  before = copy @state
  flow = @run_round(source, course, :integer(0), :item(0), site)
  if flow is :returned(_) { return flow }
  @state = before
  none
}
