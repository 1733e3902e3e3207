// Calls. A helper is taken at the table's word, and the package's other functions are traced.
part of reduce

// `at` is the position of the call, and `positions` has those of its arguments.
fn Tracer.call(edit self, at: Size, name: Str, positions: [Size]) -> List<Value> {
  site = @catalog.package.expressions[at].site
  arguments = @evaluate_each(positions)
  function = @catalog.function(name)
    else return [@give_up_on_value(site, "can't interpret a call of {name}")]
  if @catalog.ignored.has(name) { return @call_ignored(at, function, positions, arguments) }

  if function.is_variadic or arguments.size != function.parameters.size {
    @give_up(site, "can't interpret the arguments of {name}")
  } else if @catalog.helpers.get(name) is some(helper) {
    return @transfer(function, helper, arguments, site)
  } else if @state.frames.any(frame => frame.function == name) {
    @give_up(site, "{name} is recursive")
  } else {
    return @run_function(function, arguments, site)
  }

  unknowns(function.results.size)
}

// What a function that isn't traced returns, in a run where it doesn't fail.
fn on_success(function: Function) -> List<Value> {
  function.results.map(each => if each.type.kind is :error { Value.nil } else { :unknown })
}

// Imports aren't read, so only functions that are known to leave the stream alone are accepted.
// Their results have no types either, so `is_error` says whether this one is known to be an error.
fn Tracer.call_imported(edit self, at: Size, is_error: Bool = false) -> Value {
  Expression { form: :imported_call(name, positions, has_formatter), site, .. } =
    @catalog.package.expressions[at] else panic("it's only given imported calls")
  arguments = @evaluate_each(positions)
  if has_formatter { @note_formatter(name, site) }
  if name is "errors.New" | "fmt.Errorf" { return :failure(:new) }
  if arguments is [only] {
    if name == "math.Round" { return @or_independent(scaled(only), arguments) }
    if cast_by(name) is some(cast) { return @or_independent(after_cast(only, cast), arguments) }
  }

  for argument in arguments { @note_use(argument) }
  if @catalog.ignored.has(name) {
    is_trusted = @is_trusted(positions, arguments, [])
    return if is_error {
      @ignored_error(at, is_trusted)
    } else {
      @ignored_result(arguments, is_trusted)
    }
  }

  if not name.starts_with("math.") and name != "fmt.Sprintf" {
    @give_up(site, "can't interpret a call of {name}")
  }

  @or_independent(:unknown, arguments)
}

// The methods that fmt calls aren't traced, which is harmless only if the record is then rejected.
fn Tracer.note_formatter(edit self, name: Str, site: Site) {
  if name is "fmt.Sprintf" | "fmt.Errorf" and not @catalog.ignored.has(name) {
    @doubt_unless_rejected(site, "{name} may call a method of its argument")
  }
}
