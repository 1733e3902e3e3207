// Whether a field is in the stream as a number, or as a float's bits.
part of reduce

table cast_by(function: Str) -> Cast? {
  "math.Float32bits"     => :to_bits(32)
  "math.Float64bits"     => :to_bits(64)
  "math.Float32frombits" => :from_bits(32)
  "math.Float64frombits" => :from_bits(64)
  else                   => none
}

fn after_cast(value: Value, cast: Cast) -> Value {
  :scaled(source, casts) = scaled(value) else return :unknown
  :scaled(source, casts + [cast])
}

// A helper that handles a float in 32 or 64 bits is taken to handle its bits.
fn Tracer.note_float_helper(edit self, step: Size, payload: Kind?) {
  if payload is some(:float | :pointer(:float))
      and @state.field(step).width is :bits(size)
      and size is 32 | 64 {
    @state.helper_casts[step] = :to_bits(size)
  }
}

fn Tracer.encodings_written(self, step: Size, source: Value) -> Encodings {
  :scaled(:input(path), casts) = scaled(source) else return Map()
  @encodings_of([Place { slot: Slot { step }, path, casts }])
}

// A reader undoes the casts from the last to the first. Two that undo each other are left out.
fn Tracer.encodings_of(self, places: [Place]) -> Encodings {
  var encodings: Encodings = Map()
  for place in places {
    var casts = if @side is :write {
      copy place.casts
    } else {
      place.casts.reversed().map(cast => cast.inverse())
    }

    if @state.helper_casts.get(place.slot.step) is some(cast) { casts.push(cast) }

    var left = List<Cast>()
    for cast in casts {
      if left.last() == cast.inverse() { _ = left.pop() } else { left.push(cast) }
    }

    if not left.is_empty() { encodings[place.path] = left }
  }

  encodings
}
