// What a run found, in words for the person who ran it.
import ./plane { Point }
import ./ring { Conflict }

// A note is something to know that isn't a fault.
pub type Verdict = fixable | unrepaired | note
pub data Finding { verdict: Verdict, text: Text }

// Where a fault is on the map. A conflict's point is slow to work out, so that waits until it's
// asked for.
pub type Site = nowhere | at(Point) | conflict(Conflict)

pub fn Site.point(self) -> Point? {
  match self {
    :nowhere => none
    :at(point) => point
    :conflict(conflict) => conflict.point()
  }
}

// What couldn't be repaired in the shape with this number.
pub data ShapeFault { shape: Int, description: Text, site: Site = :nowhere }

// Each of `shape_faults` is among the findings too, in the same order.
pub data Report { findings: List<Finding> = [], shape_faults: List<ShapeFault> = [] }

pub fn Report.add(edit self, verdict: Verdict, take text: Text) {
  @findings.push(Finding { verdict, text })
}

pub fn Report.add_shape_fault(edit self, take fault: ShapeFault) {
  @add(:unrepaired, "shape {fault.shape}: {fault.description}")
  @shape_faults.push(fault)
}

pub fn Report.count(self, verdict: Verdict) -> Int {
  @findings.count(each => each.verdict == verdict)
}

// Nothing is called fixed until the new set has been written.
fn Verdict.word(self, is_written: Bool) -> Str {
  if self is :fixable and is_written { "fixed" } else { @name }
}

pub fn Report.lines(self, is_written: Bool = false) -> List<Text> {
  @findings.map(each => "{each.verdict.word(is_written)}: {each.text}")
}

pub fn Report.summary(self, is_written: Bool) -> Text {
  "{@count(:fixable)} {Verdict.fixable.word(is_written)}, {@count(:unrepaired)} unrepaired"
}

// Whether the set that the user is left with, new or old, still has faults.
pub fn Report.leaves_faults(self, is_written: Bool) -> Bool {
  @count(:unrepaired) > 0 or (@count(:fixable) > 0 and not is_written)
}
