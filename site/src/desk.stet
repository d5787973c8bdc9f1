// What the billing manager is working on.
import ./rules/examples { Preset }
import ./rules/run { run }

pub var clauses = Preset.first_draft.clauses()
pub var customers = examples.customers

pub live runs = @customers.map(customer => run(@clauses, customer, 3))
