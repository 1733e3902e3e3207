// Calls. A helper is taken at the table's word, and the package's other functions are traced.
part of reduce

fn Tracer.call(edit self, name: Str, positions: [Size], site: Site) -> List<Value> {
  arguments = @evaluate_each(positions)
  function = @catalog.function(name) else return [@lost(site, "can't interpret a call of {name}")]
  if @catalog.ignored.has(name) {
    for argument in arguments {
      @look_into(argument)
      if on_success(function).has(:unknown) { @note_lost(argument) }
    }

    return on_success(function).map(each => @or_setting(each, arguments))
  }

  if function.is_variadic or arguments.size != function.parameters.size {
    @give_up(site, "can't interpret the arguments of {name}")
  } else if @catalog.helpers.get(name) is some(helper) {
    return @transfer(function, helper, arguments, site)
  } else if @state.frames.any(frame => frame.function == name) {
    @give_up(site, "{name} is recursive")
  } else {
    return @run_function(function, arguments, site)
  }

  unknowns(function.results.size)
}

// What a function that isn't traced returns, in a run where it doesn't fail.
fn on_success(function: Function) -> List<Value> {
  function.results.map(each => if each.type.kind is :error { Value.nil } else { :unknown })
}

// Imports aren't read, so only functions that are known to leave the stream alone are accepted.
fn Tracer.call_imported(edit self, name: Str, arguments: [Value], site: Site) -> Value {
  if name is "errors.New" | "fmt.Errorf" { return :failure(:new) }
  if name == "math.Round" and arguments is [only] { return scaled(only) }
  if cast_by(name) is some(cast) and arguments is [only] { return after_cast(only, cast) }

  for argument in arguments { @note_use(argument) }
  if name.starts_with("math.") or name == "fmt.Sprintf" or @catalog.ignored.has(name) {
    return :unknown
  }

  @lost(site, "can't interpret a call of {name}")
}

// The methods that fmt calls aren't traced, which is harmless only if the record is then rejected.
fn Tracer.note_formatter(edit self, name: Str, site: Site) {
  if name is "fmt.Sprintf" | "fmt.Errorf" and not @catalog.ignored.has(name) {
    @doubt_unless_rejected(site, "{name} may call a method of its argument")
  }
}
