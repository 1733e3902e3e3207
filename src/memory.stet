// The values that a function is traced with, and the memory that holds them. A value says where a
// number comes from, and seldom what it is.
import ./bits { Bits, lowest }
import ./layout { Cast }

pub type Value =
  | unknown
  | independent(Origin)  // unknown too, but the record is taken to have no part in it
  | zero                 // the zero value of whatever its type is
  | blank                // a part of the reader's record that it hasn't filled in yet
  | nil
  | typed_nil          // a nil pointer or slice, which isn't nil once it's in an interface
  | version            // the version that's being traced
  | failure(Identity)  // an error that isn't nil
  | integer(Int)
  | derived(Int)  // a number that's worked out from the version
  | boolean(Bool)
  | literal(text: Text, size: Size?)
  | input(path: Text)  // a part of the writer's record, or a pointer to one
  | slot(Slot)
  | scaled(Value, casts: List<Cast>)  // an input or a slot, in other units or after these casts
  | flag(Value, is_inverted: Bool)  // an input or a slot that's a boolean
  | bits(Bits)  // an integer that's packed, or that a conversion has changed the size or sign of
  | pointer(Address)
  | round(Key)  // a loop's counter
  | earlier(Address)  // what the loop's last round left there
  | appended(Address, item: Value)  // that list, with one more item
  | outgrown  // an array that `append` may have left behind, or may still be using
  | slice(array: Value, length: Amount?, room: Room)  // `array` is a pointer
  | raw_bytes(steps: Size)  // the stream's buffer, as it is after this many steps
  | error(check: Size)  // an error that's nil unless a called function's check fails
  | untested(call: Size)  // an ignored call's error, which is taken to be nil once it's tested
  | test(if_true: List<Fact>, if_false: List<Fact>)  // a Bool, and what each outcome would show
  | parts(Map<Key, Value>, rest: Value)  // a struct or an array

// Which error a failure is.
pub type Identity =
  | sentinel(name: Text, is_unique: Bool)
  | new      // made on the spot, so it isn't any sentinel
  | checked  // from a check in a called function, so it depends on the record
  | unknown

// What the reader's step at this position read, or some neighboring bits of it.
pub data Slot { step: Size, mask: u64 = u64.max_value() }

pub fn Slot.whole(self) -> Slot { Slot { step: @step } }

pub fn Slot.is_whole(self) -> Bool { self == @whole() }

pub fn Slot.overlaps(self, other: Slot) -> Bool {
  @step == other.step and (@mask & other.mask) != 0
}

pub fn Slot.is_inside(self, other: Slot) -> Bool {
  self != other and @step == other.step and (@mask & ~other.mask) == 0
}

// The slot that this number is, in any units and at any position.
pub fn slot_in(value: Value) -> Slot? {
  if value is :slot(slot) | :scaled(:slot(slot), _) { return slot }
  :bits(Bits { runs: [run], .. }) = value else return none
  :slot(source) = run.source else return none
  size = run.mask.count_ones()
  if size == run.size { return source }
  Slot { ..source, mask: lowest(size) << (source.mask.trailing_zeros() + run.dropped()) }
}

// The value without the details of its bits, if they're all of one number.
pub fn plain(value: Value) -> Value {
  :bits(bits) = value else return value
  match bits.runs {
    [] if not bits.is_derived and Int.of(bits.ones) is some(number) => :integer(number)
    [run] if slot_in(value) is some(slot) => if run.low() == 0
        and (run.signs == 0 or not bits.is_packed) {
      :slot(slot)
    } else {
      value
    }
    [run] if not bits.is_packed => run.source
    else => value
  }
}

// What an independent value is worked out from. If that's several of these, it goes by the last.
pub type Origin =
  | elsewhere  // none of those below, as with a package's variable
  | counter    // that of a group with a fixed count, whose rounds every record goes through
  | parameter
  | version

pub fn Origin.mixed(self, other: Origin) -> Origin {
  if Int(other) > Int(self) { other } else { self }
}

// A number that something may be counted by.
pub type Amount = fixed(Size) | input(name: Text) | slot(Slot)

// A slice's capacity, or the least that it's taken to be.
pub data Room { least: Amount, is_exact: Bool = false }

pub fn exactly(size: Amount?) -> Room {
  Room { least: size else :fixed(0), is_exact: size is not none }
}

pub type Fact =
  | equals(Amount, Value)
  | passed(check: Size)
  | failed(check: Size)
  | assumed(Origin)  // an independent value allows this outcome, or else no record has it

// `round` stands for each item that a loop visits. `depth` is the number of loops around that loop.
pub type Key = field(Text) | item(Int) | round(depth: Size, rounds: Amount)

// Whether the record says how many items it stands for.
pub fn Key.is_counted(self) -> Bool { self is :round(_, :input(_) | :slot(_)) }

pub data Address { cell: Size, keys: List<Key> = [] }

pub type Memory { cells: List<Value> = [] }

pub fn Memory.new() -> Memory { Memory {} }

pub fn Memory.size(self) -> Size { @cells.size }

pub fn Memory.allocate(edit self, take value: Value) -> Address {
  @cells.push(value)
  Address { cell: @cells.size - 1 }
}

pub fn Memory.load(self, address: Address) -> Value { select(@cells[address.cell], address.keys) }

// Returns false, and stores nothing, if the address is inside a value that has no parts to change.
pub fn Memory.store(edit self, address: Address, take value: Value) -> Bool {
  update(edit @cells[address.cell], address.keys, value)
}

pub fn select(whole: Value, keys: [Key]) -> Value {
  [key, ..] = keys else return whole
  match whole {
    :parts(parts, rest) => match parts.get(key) {
      some(part) => select(part, keys[1..])
      none => if may_overlap(parts, key) { :unknown } else { rest }
    }
    :input(path) => select(:input(join(path, key)), keys[1..])
    :zero | :blank | :independent(_) => whole
    else => :unknown
  }
}

fn update(edit whole: Value, keys: [Key], take value: Value) -> Bool {
  if whole is :outgrown { return false }
  [key, ..] = keys else {
    whole = value
    return true
  }

  if whole is :earlier(_) | :appended(_, _) { whole = :unknown }
  if whole is :zero | :blank | :unknown | :independent(_) { whole = :parts(Map(), whole) }
  :parts(parts, rest) = edit whole else return false
  if not parts.has(key) and may_overlap(parts, key) { return false }
  update(edit parts.get_or_insert(key, copy rest), keys[1..], value)
}

// Whether a new key could be another name for a part that's there. A round could be any item, so
// it's never kept beside another key, and looking at the first one is enough.
fn may_overlap(parts: Map<Key, Value>, key: Key) -> Bool {
  for other, _ in parts { return key is :round(_, _) or other is :round(_, _) }
  false
}

// A pointer to one part of what `place` points to.
pub fn inside(place: Value, take key: Key) -> Value {
  match place {
    :pointer(address) => :pointer(Address { ..address, keys: address.keys + [key] })
    :input(path) => :input(join(path, key))
    :independent(_) | :typed_nil => place
    else => :unknown
  }
}

// Whether the value has a pointer to this cell or a later one.
pub fn points_from(value: Value, cell: Size) -> Bool {
  match value {
    :pointer(address) => address.cell >= cell
    :slice(inner, _, _) | :appended(_, inner) => points_from(inner, cell)
    :parts(parts, _) => parts.any((_, part) => points_from(part, cell))
    else => false
  }
}

// Names a part of the record, as in Samples[2].Value. The record itself has the empty path.
pub fn join(path: Str, key: Key) -> Text {
  match key {
    :field(name) => if path.is_empty() { name } else { "{path}.{name}" }
    :item(number) => "{path}[{number}]"
    :round(depth, _) => if depth < 3 {
      "{path}[{"ijk"[depth..depth + 1]}]"
    } else {
      "{path}[i{depth + 1}]"
    }
  }
}

// The slot that this value is, or that it points to or into.
pub fn Memory.slot_behind(self, value: Value) -> Slot? {
  match value {
    :slice(array, _, _) => @slot_behind(array)
    :pointer(address) => slot_along(@cells[address.cell], address.keys)
    else => slot_along(value, [])
  }
}

fn slot_along(whole: Value, keys: [Key]) -> Slot? {
  match whole {
    :test(_, _) | :flag(_, _) => (try tested_slot(whole)).0
    :parts(parts, _) => slot_along(try parts.get(try keys.first()), keys[1..])
    else => slot_in(whole)
  }
}

// A place that holds a slot, and the form that it has there.
pub data Place { slot: Slot, path: Text, form: Form = :as_read, casts: List<Cast> = [] }

pub type Form =
  | as_read
  | shifted(by: Size)
  | flag(is_inverted: Bool)
  | compared  // whether it's some constant other than 0 or 1

// The slot that a boolean is made from, and how.
pub fn tested_slot(value: Value) -> (Slot, Form)? {
  match value {
    :flag(:slot(at), is_inverted) => (at, :flag(is_inverted))
    :test([:equals(:slot(at), constant)], _) => (at, form_of_test(constant, true))
    :test(_, [:equals(:slot(at), constant)]) => (at, form_of_test(constant, false))
    else => none
  }
}

fn form_of_test(constant: Value, if_equal: Bool) -> Form {
  match constant {
    :integer(0) | :derived(0) => :flag(if_equal)
    :integer(1) | :derived(1) => :flag(not if_equal)
    else => :compared
  }
}

// The slots and the slices that can be reached from a value, with their paths from there.
pub data Reached { places: List<Place> = [], slices: List<(Text, Value)> = [] }

pub fn Memory.reached_from(self, value: Value, path: Str) -> Reached {
  var found = Reached {}, above = List<Address>()
  @search(value, path, edit above, edit found)
  found
}

pub fn Memory.slots_in(self, value: Value, path: Str) -> List<Place> {
  @reached_from(value, path).places
}

// `above` has the pointers that led here, since they may form a cycle.
fn Memory.search(self, value: Value, path: Str, edit above: List<Address>, edit found: Reached) {
  match value {
    :slot(slot) => found.places.push(Place { slot, path })
    :bits(Bits { runs: [run], .. }) if slot_in(value) is some(slot) => found.places.push(Place {
      slot,
      path,
      form: if run.low() > 0 { :shifted(run.low()) } else { :as_read },
    })
    :test(_, _) | :flag(_, _) => if tested_slot(value) is some((slot, form)) {
      found.places.push(Place { slot, path, form })
    }
    :slice(array, length, _) => {
      found.slices.push((path, value))
      @search(array, path, edit above, edit found)
      if length is some(:slot(slot)) { found.places.push(Place { slot, path: "len({path})" }) }
    }
    :scaled(:slot(slot), casts) => found.places.push(Place { slot, path, casts })
    :parts(parts, _) => for key, part in parts {
      @search(part, join(path, key), edit above, edit found)
    }
    :pointer(address) => if not above.has(address) {
      above.push(address)
      @search(@load(address), path, edit above, edit found)
      _ = above.pop()
    }
    else => {}
  }
}

// The steps that have a slot in any struct or array, even one that can't be reached any more.
pub fn Memory.steps_in_parts(self) -> Set<Size> {
  var found = Set<Size>()
  for value in @cells { add_steps_in_parts(value, edit found) }
  found
}

fn add_steps_in_parts(value: Value, edit found: Set<Size>) {
  :parts(parts, _) = value else return
  for _, part in parts {
    if slot_along(part, []) is some(slot) { found.add(slot.step) }
    add_steps_in_parts(part, edit found)
  }
}
