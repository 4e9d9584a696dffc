// Judges a report again, for a search that has kinds of move that are faulty on purpose.

part of report

// An audit whose verdict lets off some kinds of move. `report` has all the findings and counts, and
// its own methods still excuse nothing.
pub data ExcusedReport<State> { report: Report<State>, excused: Set<Text> }

// Excuses the kinds that have exactly these names. A name that no move has does no harm.
pub fn Report.excusing(take self, names: [Str]) -> ExcusedReport<State> {
  claim identical(result.report, old self)
  claim every kind in (old self).kinds { result.excused.has(kind.name) == names.has(kind.name) }

  named = Set.of(names)
  excused = Set.of(@kinds.map(kind => kind.name).filter(name => named.has(name)))
  ExcusedReport { report: self, excused }
}

// The kinds that have a fault, and aren't excused.
pub fn ExcusedReport.faulty_kinds(self) -> List<Text> {
  claim every name: Text {
    result.has(name)
      == (not @excused.has(name)
        and @report.kinds.any(kind => kind.name == name and kind.is_faulty()))
  }

  @report.faulty_kinds().filter(name => not @excused.has(name))
}

// Whether only excused kinds have faults, and every state can reach every other. A move that leads
// outside the states counts against it whatever its kind, since the search would then go where
// nothing was checked.
pub fn ExcusedReport.is_clean(self) -> Bool {
  @faulty_kinds().is_empty() and @report.stray_moves.is_empty() and @report.is_connected()
}
