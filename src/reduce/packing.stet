// Finds the parts of the words that a writer builds.
part of reduce

type Written { step: Size, value: Value, type: Type }

// Fills in the step of a helper that's given this value, as a parameter of this type.
fn Tracer.write(edit self, step: Size, value: Value, type: Type) {
  width = copy @state.field(step).width
  whole = plain(value)
  @state.writing.last_written = Written { step, value, type }
  @state.field(step).meaning = @meaning_written(step, whole, width)
  @note_written(whole, room_in(width, type))
  if width is :bits(size) and size <= 64 and @bits_of(value, type) is some(bits) {
    @pack(step, bits, size, type)
  }
}

// `source` is all that the step is given, or one part of that.
fn Tracer.meaning_written(self, step: Size, source: Value, width: Width) -> Meaning {
  Meaning {
    content: @content_written(@contents(source), width),
    inverted: if source is :flag(:input(path), true) { [path] } else { [] },
    encodings: @encodings_written(step, source),
  }
}

fn Tracer.note_written(edit self, source: Value, room: Size) {
  if source is :input(path) | :flag(:input(path), _) { @state.writing.written[path] = room }
}

fn Tracer.pack(edit self, step: Size, given: Bits, size: Size, type: Type) {
  fixed = if type.kind is :integer(_, true) { i128(Int.wrap(given.ones)) } else { i128(given.ones) }
  if not fits(fixed, size) { return @set_content(step, too_large(fixed, size)) }

  bits = given.settled().fitted(size, false)
  if not bits.is_packed and bits.runs is [only] and only.end() == size { return }
  if bits.runs.is_empty() { @set_content(step, :value([], layout.spelled(fixed))) }

  for run in bits.runs {
    if run.dropped() > 0 {
      @state.writing.shifted.push(run)
    } else if bits.is_packed {
      @note_written(run.source, run.end() - run.low())
    }
  }

  if bits.is_lowered
      or bits.runs.any(run => run.dropped() > 0 and @origin_of(run.source) is :version) {
    return
  }

  parts = bits.runs.map(run => Part {
    low: run.low(),
    end: run.end(),
    meaning: @meaning_written(step, run.source, :bits(run.end() - run.low())),
    is_cut: run.is_cut and @number(run.source) is none,  // A known number fits, or else is a `?`.
  })

  if overlap(parts, bits.ones) is some(reason) { return @set_content(step, :unknown(reason)) }
  @state.words[step] = Word { parts, fixed: bits.ones, is_packed: bits.is_packed }
}

// Names the first two that share a bit, among the parts and the fixed ones.
fn overlap(parts: [Part], ones: u64) -> Text? {
  var named = parts.map(
    part => (name_of(part.meaning.content), bits.lowest(part.end) ^ bits.lowest(part.low))
  )
  named.push((name_of(:filler), ones))
  named.sort_by(each => each.0.lower_ascii())
  for at, (first, mask) in named {
    for (second, other) in named[at + 1..] {
      if (mask & other) != 0 { return "{first} and {second} overlap" }
    }
  }

  none
}

fn name_of(content: Content) -> Text {
  if content is :value([name, ..], _) { name } else { "a constant" }
}

// Changes what a step holds, and what each of its parts does.
fn State.edit_contents(edit self, step: Size, change: fn(Content) -> Content?) {
  :field(field) = edit @steps[step].shape else return
  if change(field.meaning.content) is some(content) { field.meaning.content = content }
  edit word = @words.get(step) else return
  for edit part in word.parts {
    if change(part.meaning.content) is some(content) { part.meaning.content = content }
  }
}

// Makes a whole word one `?`.
fn State.doubt_word(edit self, step: Size, reason: Str) {
  @field(step).meaning.content = :unknown(reason)
  _ = @words.swap_remove(step)
}

// Whether the step has this field, in fewer bits than `size`.
fn State.has_piece_of(self, step: Size, name: Str, size: Size) -> Bool {
  :field(Field { width: :bits(end), meaning, .. }) = @steps[step].shape else return false
  parts: List<Part> = if @words.get(step) is some(word) {
    word.parts
  } else {
    [Part { low: 0, end, meaning }]
  }

  parts.any(part => part.end - part.low < size and name_of(part.meaning.content) == name)
}

// A field that's written without its lowest bits may be split. Unless the reader puts it back in
// the same way, no piece of it is the field.
fn doubt_shifted(edit writer: State, altered: [Place]) {
  for run in copy writer.writing.shifted {
    :input(path) | :scaled(:input(path), _) = run.source else continue
    if altered.any(place => place.path == path and place.form == :shifted(run.dropped())) {
      continue
    }

    for step in 0..writer.steps.size {
      if writer.has_piece_of(step, path, run.size) { writer.doubt_word(step, not_a_field) }
    }
  }
}
