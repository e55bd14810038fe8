// The `replace` command.
import cli
import ./add { print_plan }
import ./catalog { Catalog }
import ./drive { Drive }
import ./plan { Plan }
import ./pool { encode_to_fit }

pub data Options {
  plan: Bool,  // only show what would change, and be copied
} where plan, "--plan is required"

pub Options is cli.Cli

// Returns a plan whose catalog fits on every drive, both before its moves and after them.
fn plan_to_fit(current: Catalog, place: Str, new: [Drive]) -> Plan {
  plan = Plan.to_replace(current, place, new)
  _ = encode_to_fit(plan.catalog)
  if plan.moves.is_empty() { return plan }

  var moved = copy plan.catalog
  for move in plan.moves { moved.files[move.file].extents = move.extents }
  _ = encode_to_fit(moved)
  plan
}

pub fn show_plan(current: Catalog, place: Str, new: [Drive]) -> Bool {
  claim never uses files

  print_plan(current.layout, plan_to_fit(current, place, new))
  true
}
