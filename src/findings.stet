// Puts together the verdicts of a pair's versions, and of a run's pairs.
import ./compare { Verdict }
import ./layout { Step }

pub data Comparison { version: Int, writer: List<Step>, reader: List<Step> }
pub data Finding { writer: Text, reader: Text, comparisons: List<Comparison> }

pub table Outcome | label: Str   | exit_code: u8 {
  agree           | "agree"      | 0
  differ          | "DIFFER"     | 1
  unclear         | "CAN'T TELL" | 3
}

pub fn Comparison.verdict(self) -> Verdict { compare.verdict(@writer, @reader) }

pub fn Finding.outcome(self) -> Outcome {
  claim (result is :agree) == every each in @comparisons { each.verdict() is :agree }
  claim (result is :differ) == any each in @comparisons { each.verdict() is :differ(_) }

  if @comparisons.any(each => each.verdict() is :differ(_)) { return :differ }
  if @comparisons.any(each => each.verdict() is :unclear(_)) { return :unclear }
  :agree
}

pub fn exit_code(findings: [Finding]) -> u8 {
  claim (result == 0) == every finding in findings { finding.outcome() is :agree }
  claim (result == 1) == any finding in findings { finding.outcome() is :differ }
  claim result is 0 | 1 | 3

  if findings.any(finding => finding.outcome() is :differ) { return Outcome.differ.exit_code }
  if findings.any(finding => finding.outcome() is :unclear) { return Outcome.unclear.exit_code }
  Outcome.agree.exit_code
}

// From the layouts to the exit code, with nothing in between taken on trust.
pub proof fn success_means_that_every_version_agrees(findings: [Finding]) {
  claim (exit_code(findings) == 0) == every finding in findings {
    every each in finding.comparisons { compare.verdict(each.writer, each.reader) is :agree }
  }
}
