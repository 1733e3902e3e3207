// Puts together the verdicts of a pair's versions, and of a run's pairs.
import ./align { Row }
import ./compare { Verdict }
import ./layout { Step }

pub data Comparison { version: Int, writer: List<Step>, reader: List<Step>, rows: List<Row> }
pub data Finding { writer: Text, reader: Text, comparisons: List<Comparison> }

pub table Outcome | label: Str   | exit_code: u8 {
  agree           | "agree"      | 0
  differ          | "DIFFER"     | 1
  unclear         | "CAN'T TELL" | 3
}

pub fn Comparison.new(
  version: Int,
  take writer: List<Step>,
  take reader: List<Step>,
) -> Comparison {
  rows = align.rows(writer, reader)
  Comparison { version, writer, reader, rows }
}

// A count that's in doubt is no known difference, unless the rows show that a group is missing.
pub fn Comparison.verdict(self) -> Verdict {
  claim result == compare.verdict(@writer, @reader)
    or (compare.verdict(@writer, @reader) is :differ(at)
      and result == :unclear(at)
      and @writer[at].shape is :repeat(_)
      and @reader[at].shape is :repeat(_)
      and (@writer[at].may_end_early or @reader[at].may_end_early))

  found = compare.verdict(@writer, @reader)
  if found is :differ(at)
      and at < min(@writer.size, @reader.size)
      and compare.is_count_in_doubt(@writer[at], @reader[at])
      and @rows.get(at) is some(row)
      and row.marks.has(:uninterpreted) {
    return :unclear(at)
  }

  found
}

pub fn Finding.outcome(self) -> Outcome {
  claim (result is :agree) == every each in @comparisons { each.verdict() is :agree }
  claim (result is :differ) == any each in @comparisons { each.verdict() is :differ(_) }

  if @comparisons.any(each => each.verdict() is :differ(_)) { return :differ }
  if @comparisons.any(each => each.verdict() is :unclear(_)) { return :unclear }
  :agree
}

pub fn exit_code(findings: [Finding]) -> u8 {
  claim (result == 0) == every finding in findings { finding.outcome() is :agree }
  claim (result == 1) == any finding in findings { finding.outcome() is :differ }
  claim result is 0 | 1 | 3

  if findings.any(finding => finding.outcome() is :differ) { return Outcome.differ.exit_code }
  if findings.any(finding => finding.outcome() is :unclear) { return Outcome.unclear.exit_code }
  Outcome.agree.exit_code
}

// From the layouts to the exit code, with nothing in between taken on trust.
pub proof fn success_means_that_every_version_agrees(findings: [Finding]) {
  claim (exit_code(findings) == 0) == every finding in findings {
    every each in finding.comparisons { compare.verdict(each.writer, each.reader) is :agree }
  }
}
