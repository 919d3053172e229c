// What a run found, in words for the person who ran it.

// A note is something to know that isn't a fault.
pub type Verdict = fixable | unrepaired | note
pub data Finding { verdict: Verdict, text: Text }
pub data Report { findings: List<Finding> = [] }

pub fn Report.add(edit self, verdict: Verdict, take text: Text) {
  @findings.push(Finding { verdict, text })
}

pub fn Report.count(self, verdict: Verdict) -> Int {
  @findings.count(each => each.verdict == verdict)
}

// Nothing is called fixed until the new set has been written.
fn Verdict.word(self, is_written: Bool) -> Str {
  if self is :fixable and is_written { "fixed" } else { @name }
}

pub fn Report.lines(self, is_written: Bool = false) -> List<Text> {
  @findings.map(each => "{each.verdict.word(is_written)}: {each.text}")
}

pub fn Report.summary(self, is_written: Bool) -> Text {
  "{@count(:fixable)} {Verdict.fixable.word(is_written)}, {@count(:unrepaired)} unrepaired"
}

// Whether the set that the user is left with, new or old, still has faults.
pub fn Report.leaves_faults(self, is_written: Bool) -> Bool {
  @count(:unrepaired) > 0 or (@count(:fixable) > 0 and not is_written)
}
