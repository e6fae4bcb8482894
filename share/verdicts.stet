// What a machinist can say about a run. They're in order from best to worst.
pub table Verdict | label: Str | meaning: Str {
  clean           | "Clean"    | "Good finish, good chips"
  rough           | "Rough"    | "Chatter, burrs or a poor finish"
  damaging        | "Damaging" | "Hurt the tool or the part"
}

pub fn Verdict.is_worse_than(self, other: Verdict) -> Bool {
  claim result
    == ((self is :damaging and other is not :damaging) or (self is :rough and other is :clean))

  Int(self) > Int(other)
}
