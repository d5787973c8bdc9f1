// Everything that's saved: the policy, the customers, and the standard that they're judged by.
import json { Json }
import ./clause { Clause }
import ./customer { Customer }
import ./examples { Preset }
import ./flags { WarningDays }

pub data Workspace {
  clauses: List<Clause>,
  customers: List<Customer>,
  // A warning is only fair if it comes at least this many days before service stops.
  warning_days: WarningDays = 3,
}

pub Workspace is Json

pub fn Workspace.example() -> Workspace {
  Workspace { clauses: Preset.first_draft.clauses(), customers: examples.customers }
}
