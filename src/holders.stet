// Who has been given each counted line's limit in this round.
//
// An instance and its successors may all ask for one line's limit, but the budget has those bytes
// only once, and a reply can't be taken back. So the first to ask holds the limit for the round.
import ./census { Census, Operation }

// One operation's lines, by their positions in the census. Most are held by their own instances,
// so a name is only kept for one that was taken over.
data Row { is_held: List<Bool> = [], successors: Map<Int, Text> = Map() }

// Every call has to pass the same census for an operation, which is the one behind the plan.
pub type Holders { rows: Map<Operation, Row> = Map() }

// Who holds the limit of `owner`'s line, if anyone does.
pub spec fn Holders.holder(self, census: Census, operation: Operation, owner: Str) -> Str? {
  position = try census.line_position(operation, owner)
  row = try @rows.get(operation)
  if row.is_held.get(position) == true { row.successors.get(position) else owner } else { none }
}

pub fn Holders.new() -> Holders { Holders {} }

// Gives `sender` the limit of `owner`'s line, if there is one and nobody holds it yet. Returns true
// if `sender` holds it now.
pub fn Holders.hold(
  edit self,
  census: Census,
  operation: Operation,
  owner: Str,
  sender: Str,
) -> Bool {
  position = census.line_position(operation, owner) else return false
  edit row = @rows.get_or_insert(operation, Row {})
  row.is_held.grow_to(position + 1, false)
  if row.is_held[position] { return sender == (row.successors.get(position) else owner) }

  row.is_held[position] = true
  if sender != owner { row.successors[position] = sender }
  true
}
