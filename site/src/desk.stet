// What the billing manager is working on.
import ./rules/examples { Preset }

pub var clauses = Preset.first_draft.clauses()
