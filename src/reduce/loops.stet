// Loops. A short one with a fixed count is run round by round. Any other is a group, in
// groups.stet.
part of reduce

// Up to this many rounds, a loop matches the same fields written out by hand.
const max_written_out = 8

// What a loop runs over.
type Course { list: Value, rounds: Amount }

fn Tracer.run_loop(edit self, source: Loop, statement: Statement) -> Flow {
  site = statement.site
  start = @mark()
  course = @course_of(source) else {
    @pass_over(statement, "can't tell how many rounds this loop has")
    return :onward
  }

  if source.is_retested and @has_worked_since(start) { @give_up(site, loop_changes) }
  if @first_round_on_empty_record(source, course, site) is some(flow) { return flow }
  if @fixed(course.rounds) is some(rounds) and rounds <= max_written_out {
    for round in 0..rounds {
      match take @run_round(source, course, :integer(round), :item(round), site) {
        :onward | :continued => {}
        :left => break
        :returned(values) => return :returned(values)
      }
    }
  } else {
    @run_group(source, course, site)
  }

  :onward
}

const loop_changes = "this loop's counter or limit changes as it runs"

fn Tracer.course_of(edit self, source: Loop) -> Course? {
  match @type_of(source.over).kind {
    :integer(_, _) => Course { list: :unknown, rounds: try @amount_of(@evaluate(source.over)) }
    :array(length) => Course { list: @copied(@evaluate_list(source.over)), rounds: :fixed(length) }
    :slice | :byte_slice => {
      list = @evaluate(source.over)
      Course { list, rounds: try @unless_cut_short(try length_of(list)) }
    }
    else => none
  }
}

fn Tracer.run_round(
  edit self,
  source: Loop,
  course: Course,
  index: Value,
  key: Key,
  site: Site,
) -> Flow {
  if source.counter is some(counter) { @declare(counter, index) }
  if source.item is some(item) {
    @look_into(course.list)
    @declare(item, match take memory.inside(@array_behind(course.list, site), key) {
      :pointer(address) => @look_at(address)
      other => other
    })
  }

  outer = @frame().exits
  flow = @run(source.body)
  @frame().exits.may_continue = outer.may_continue
  if source.is_retested and flow is :onward | :continued and source.counter is some(counter) {
    is_unchanged = @state.memory.load(@address_of(counter)) == index
      and @amount_of(@evaluate(source.over)) == course.rounds
    if not is_unchanged {
      @give_up(site, loop_changes)
      @frame().exits.may_break = true
    }
  }

  flow
}
