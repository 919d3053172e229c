// What a run found, in words for the person who ran it.
import ./plane { Point }
import ./ring { Conflict }

// Where a fault is on the map. A conflict's point is slow to work out, so that waits until it's
// asked for.
pub type Site = nowhere | at(Point) | conflict(Conflict)

pub fn Site.point(self) -> Point? {
  match self {
    :nowhere => none
    :at(point) => point
    :conflict(conflict) => conflict.point()
  }
}

// What couldn't be repaired in the shape with this number.
pub data ShapeFault { shape: Int, description: Text, site: Site = :nowhere }

pub type Finding =
  | fixable(Text)
  | table_fault(Text)             // what couldn't be repaired in the table
  | shape_fault(Box<ShapeFault>)  // in a box, since it's much larger than the others
  | note(Text)                    // something to know that isn't a fault

pub type Verdict = fixable | unrepaired | note

pub fn Finding.verdict(self) -> Verdict {
  match self {
    :fixable(_) => :fixable
    :table_fault(_) | :shape_fault(_) => :unrepaired
    :note(_) => :note
  }
}

fn Finding.line(self, is_written: Bool) -> Text {
  word = @verdict().word(is_written)
  match self {
    :fixable(text) | :table_fault(text) | :note(text) => "{word}: {text}"
    :shape_fault(fault) => "{word}: shape {fault.shape}: {fault.description}"
  }
}

pub data Report { findings: List<Finding> = [] }

pub fn Report.add(edit self, take finding: Finding) { @findings.push(finding) }

pub fn Report.add_shape_fault(edit self, take fault: ShapeFault) {
  @add(:shape_fault(Box.of(fault)))
}

pub fn Report.has_table_fault(self) -> Bool { @findings.any(each => each is :table_fault(_)) }

pub fn Report.count(self, verdict: Verdict) -> Int {
  @findings.count(each => each.verdict() == verdict)
}

// Nothing is called fixed until the new set has been written.
fn Verdict.word(self, is_written: Bool) -> Str {
  if self is :fixable and is_written { "fixed" } else { @name }
}

pub fn Report.lines(self, is_written: Bool = false) -> List<Text> {
  @findings.map(each => each.line(is_written))
}

pub fn Report.summary(self, is_written: Bool) -> Text {
  "{@count(:fixable)} {Verdict.fixable.word(is_written)}, {@count(:unrepaired)} unrepaired"
}

// Whether the set that the user is left with, new or old, still has faults.
pub fn Report.leaves_faults(self, is_written: Bool) -> Bool {
  @count(:unrepaired) > 0 or (@count(:fixable) > 0 and not is_written)
}
