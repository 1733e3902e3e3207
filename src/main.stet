// agreement TABLE PACKAGE
//
// Compares the layouts of a Go package's encoders and decoders.
import cli
import io
import system
import ./catalog { Catalog }
import ./findings { Comparison, Finding }
import ./go_source { GoSource, Package, SourceFile }
import ./helper_table { Pair, TableError }
import ./reduce/reduce
import ./report

// Finds where hand-written Go encoders and decoders stop agreeing. Exits with 0 if every pair
// agrees, 1 if one differs, 3 if none differs but one can't be interpreted, and 2 on an error.
data Options {
  helpers: cli.File,  // the table of helpers, versions and pairs
  folder: cli.File,   // the folder that has the package's Go files
}

Options is cli.Cli { helpers as "TABLE", folder as "PACKAGE" }

type Failure { message: Text }

fn read_package(folder: Path) -> Package {
  var files = List<SourceFile>()
  for name in io.list_names(folder) {
    // Go ignores names that start with a dot or an underscore, and they may not be readable.
    if name.ends_with(".go")
        and not name.ends_with("_test.go")
        and not name.starts_with(".")
        and not name.starts_with("_") {
      files.push(SourceFile { name, contents: io.read("{folder}/{name}") })
    }
  }

  GoSource.load(files) catch e { fail Failure { message: e.message } }
}

fn read_input(options: Options) -> (Catalog, List<Pair>) {
  {
    declared = helper_table.parse(io.read_text(options.helpers.path()))
    (Catalog(read_package(options.folder.path()), declared), declared.pairs)
  } catch e {
    fail match e {
      TableError(problem) => {
        line = if problem.line is some(number) { ":{number}" } else { "" }
        Failure { message: "{options.helpers.text()}{line}: {problem.message}" }
      }
      io.Error(problem) => Failure { message: "{problem.unquoted()}" }
      Failure(problem) => problem
    }
  }
}

fn examine(code: Catalog, pair: Pair) -> Finding {
  writer = code.function(pair.writer) else panic("the catalog has each pair's functions")
  reader = code.function(pair.reader) else panic("the catalog has each pair's functions")
  comparisons = pair.versions.map(version => {
    (put, got) = reduce.layouts_of(code, writer, reader, version)
    Comparison(version, put, got)
  })

  Finding { writer: pair.writer, reader: pair.reader, comparisons }
}

fn report_error(message: Str) -> u8 { io.report(2, "agreement: {system.unquoted_line(message)}") }

fn main() -> u8 {
  options = cli.read<Options>("agreement") catch e { return cli.report(e) }
  (code, pairs) = read_input(options) catch failure { return report_error(failure.message) }
  found = pairs.map(pair => examine(code, pair))
  io.write_stdout(found.map(finding => report.of(finding)).join("\n")) catch e {
    return report_error("the output is incomplete: {e}")
  }

  findings.exit_code(found)
}
