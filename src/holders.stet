// Who has been given each counted line's limit in this round.
//
// An instance and its successors may all ask for one line's limit, but the budget has those bytes
// only once, and a reply can't be taken back. So the first to ask holds the limit for the round.
import ./census { LineId }

// One operation's lines, by position. Most are held by their own instances, so a name is only kept
// for one that was taken over.
data Row { is_held: List<Bool> = [], successors: Map<Size, Text> = Map() }

// A row's key is the position of its team, and of its operation in that team's closed census.
pub type Holders { rows: Map<(Size, Size), Row> = Map() }
  claim every _, row in @rows {
    every position, _ in row.successors { row.is_held.get(position) == true }
  }

// Who holds the limit of a team's line, if anyone does. `owner` is the instance that sent the line.
pub spec fn Holders.holder(self, team: Size, line: LineId, owner: Str) -> Str? {
  row = try @rows.get((team, line.tally))
  if row.is_held.get(line.instance) != true { return none }
  row.successors.get(line.instance) else owner
}

pub spec fn Holders.is_empty(self) -> Bool { @rows.is_empty() }

pub fn Holders.new() -> Holders {
  claim result.is_empty()

  Holders {}
}

// Gives the line's limit to `sender` if nobody holds it yet. Returns true if `sender` holds it now.
pub fn Holders.hold(edit self, team: Size, line: LineId, owner: Str, sender: Str) -> Bool {
  claim @holder(team, line, owner) == ((old self).holder(team, line, owner) else sender)
  claim result == (@holder(team, line, owner) == sender)
  claim every other_team: Size {
    every other: LineId {
      every name: Text {
        (other_team == team and other == line)
          or @holder(other_team, other, name) == (old self).holder(other_team, other, name)
      }
    }
  }

  edit row = @rows.get_or_insert((team, line.tally), Row {})
  row.is_held.grow_to(line.instance + 1, false)
  if row.is_held[line.instance] {
    return sender == (row.successors.get(line.instance) else owner)
  }

  row.is_held[line.instance] = true
  if sender != owner { row.successors[line.instance] = sender }
  true
}
