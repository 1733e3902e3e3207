// Works out the values of expressions, and the places that they name.
part of reduce

fn Tracer.evaluate(edit self, position: Size) -> Value {
  expression = @catalog.package.expressions[position]
  site = expression.site
  value: Value = match expression.form {
    :integer(number) => :integer(number)
    :boolean(truth) => :boolean(truth)
    :literal(text, size) => :literal(text, size)
    :nil => return :nil
    :zero => return settle(:zero, expression.type)
    :global(name) => if @holds_version(name) { :version } else { :independent(:elsewhere) }
    :sentinel(name, is_unique) => :failure(:sentinel(name, is_unique))
    :variable(_) | :field(_, _) | :index(_, _) | :follow(_) => @load(@place(position), expression)
    :address(of) => @place(of)
    :members(members) => @build(members, site)
    :items(items) => @build_items(items, expression.type)
    :prefix(of, end) => @prefix(of, end, site)
    :convert(of) => {
      operand = @evaluate(of)
      converted = @convert(operand, @type_of(of), expression.type)
      if converted is :unknown { @note_use(operand) }
      @or_independent(converted, [@as_operand(operand)])
    }
    :invert(of) => {
      operand = @evaluate(of)
      if operand is not :test(_, _) { @note_use(operand) }
      inverted(operand)
    }
    :binary(:both | :either, _, _) => @condition_value(position, site)
    :binary(operator, left, right) if is_comparison(operator) => @compare(operator, left, right)
    :binary(operator, left, right) => {
      operands = @evaluate_each([left, right])
      if operator is :divided | :remainder
          and expression.type.kind is :integer(_, _)
          and @number(operands[1]) == 0 {
        fail Panic { site }
      }

      outcome = @operate(operator, operands[0], operands[1], expression.type)
      @or_independent(outcome, operands.map(each => @as_operand(each)))
    }
    :builtin(name, positions) => {
      arguments = @evaluate_each(positions)
      @or_independent(@call_builtin(name, arguments, expression), arguments)
    }
    :imported_call(_, _, _) => @call_imported(position)
    :call(name, arguments) => match take @call(position, name, arguments) {
      [only] => only
      else => @give_up_on_value(site, "can't interpret several results as arguments")
    }
    :unsupported(what) => @give_up_on_value(site, "can't interpret {what}")
  }

  typed(value, expression.type)
}

fn Tracer.type_of(self, position: Size) -> Type { @catalog.package.expressions[position].type }

// A call that's alone gives all of its results.
fn Tracer.evaluate_all(edit self, positions: [Size]) -> List<Value> {
  if positions is [only] and @catalog.package.expressions[only].form is :call(name, arguments) {
    return @call(only, name, arguments)
  }

  @evaluate_each(positions)
}

fn Tracer.evaluate_each(edit self, positions: [Size]) -> List<Value> {
  var values = List<Value>()
  for position in positions { values.push(@evaluate(position)) }
  values
}

// Gives a zero value the form that its type has.
fn settle(take value: Value, type: Type) -> Value {
  if value is not :zero { return value }
  match type.kind {
    :integer(_, _) => :integer(0)
    :boolean => :boolean(false)
    :float => :literal("0", none)
    :string => :literal(`""`, 0)
    :pointer(_) | :slice | :byte_slice | :error | :interface => :nil
    :array(_) | :struct | :imported | :other => :zero
  }
}

// A value that's about to be passed on. Go may put it in an interface on the way, so only an
// interface's own zero value may be left as one that an interface would take for nil.
fn typed(take value: Value, type: Type) -> Value {
  match (settle(value, type), type.kind) {
    (:nil, :pointer(_) | :slice | :byte_slice) => :typed_nil
    (:typed_nil, :error | :interface) => :failure(:unknown)
    (:zero, :struct | :array(_)) => :parts(Map(), :zero)
    (:zero | :nil, :imported | :other) => :independent(:elsewhere)
    (other, _) => other
  }
}

// Returns a pointer to what the expression names.
fn Tracer.place(edit self, position: Size) -> Value {
  expression = @catalog.package.expressions[position]
  match expression.form {
    :variable(variable) => @noted(:pointer(@address_of(variable)), @holds_version(variable.name))
    :global(_) | :sentinel(_, _) => :independent(:elsewhere)
    :follow(pointer) => @evaluate(pointer)
    :index(of, at) => @item_place(of, at, expression.site)
    :field(of, field) => {
      whole = @place(of)
      @note_use(whole)
      @noted(memory.inside(whole, :field(field.name)), @is_version_field(field))
    }
    else => :pointer(@allocate(@evaluate(position)))
  }
}

fn Tracer.load(edit self, place: Value, expression: Expression) -> Value {
  if @given_version(place, expression) is some(given) { return given }
  match place {
    :pointer(address) if @state.stream == address.cell => @load_from_stream(address, expression)
    :pointer(address) => @look_at(address)
    :input(_) | :independent(_) => place
    :typed_nil => fail Panic { site: expression.site }
    else => :unknown
  }
}

fn Tracer.build(edit self, members: [Member], site: Site) -> Value {
  var parts = Map<Key, Value>()
  for member in members {
    value = @evaluate(member.value)
    if @is_version_field(member.name) { @note_version(value, site) }
    parts[:field(member.name.name)] = value
  }

  :parts(parts, :zero)
}
