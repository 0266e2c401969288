// Reads a deal's file from its tables, and saves what an action changed.
import error
import server/db { Tx }
import ./access { Party }
import ./rules/deal { Deal }
import ./rules/defect { Defect }
import ./rules/file { File }
import ./rules/refusal { Refusal }

pub fn load(edit tx: Tx, party: Party) -> File {
  File.restore(
    error.found(tx.one<Deal>("select * from {party.deal()}")),
    tx.all<Defect>("select * from {party.defects()} order by line"),
  )
}

// Every change to a deal's file goes through here. Returns what `action` returns.
pub fn change<T: Owned>(edit tx: Tx, party: Party, action: fn(edit File) -> T fails Refusal) -> T {
  before = load(edit tx, party)
  var after = copy before
  outcome = action(edit after) catch refusal { fail refusal.to_error() }
  save(edit tx, party, before, after)
  outcome
}

fn save(edit tx: Tx, party: Party, before: File, after: File) {
  _ = tx.insert_all(party.defects(), after.defects[before.defects.size..])
}
