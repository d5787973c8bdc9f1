// Everything that's saved: the policies, the customers, and the standard that they're judged by.
import json { Json }
import ./clause { Clause }
import ./customer { Customer }
import ./examples { Preset }
import ./flags { WarningDays }

pub data Workspace {
  clauses: List<Clause>,
  customers: List<Customer>,
  // A warning is only fair if it comes at least this many days before service stops.
  warning_days: WarningDays = 3,
  // The clauses that the draft is compared with. An empty list is a policy too.
  in_force: List<Clause>? = none,
}

pub Workspace is Json

pub fn Workspace.example() -> Workspace {
  Workspace { clauses: Preset.first_draft.clauses(), customers: examples.customers }
}

// A name that isn't known is refused, since a misspelled limit that's skipped would widen its
// clause. Unlike `decode_strict`, this takes 3.0 for 3 and null for an empty list, as other tools
// write them.
pub fn Workspace.from_file(text: Str) -> Workspace {
  json.decode_known<Workspace>(
    text,
    :known,
    accepts_quoted_numbers: false,
    accepts_null_as_empty: true,
  ) catch stop {
    fail stop.error
  }
}

pub fn Workspace.with_draft(self, clauses: [Clause]) -> Workspace {
  // No edit to the draft changes the rules in force.
  claim result.clauses == clauses and result.in_force == @in_force

  Workspace { ..self, clauses }
}
