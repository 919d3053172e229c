// What a run found, in words for the person who ran it.

// A note is something to know that isn't a fault.
pub type Verdict = fixable | unrepaired | note
pub data Finding { verdict: Verdict, text: Text }
pub data Report { findings: List<Finding> = [] }

pub fn Report.add(edit self, verdict: Verdict, take text: Text) {
  @findings.push(Finding { verdict, text })
}

pub fn Report.count(self, verdict: Verdict) -> Int {
  @findings.count(each => each.verdict == verdict)
}

// Nothing is called fixed until the new set has been written.
fn Verdict.word(self, is_written: Bool) -> Str {
  if self is :fixable and is_written { "fixed" } else { @name }
}

pub fn Report.lines(self, is_written: Bool = false) -> List<Text> {
  @findings.map(each => "{each.verdict.word(is_written)}: {each.text}")
}
