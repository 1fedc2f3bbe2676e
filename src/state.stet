// What the server saves.
import server/rules
import server/saved_state
import server/store
import ./grid { Spot }
import ./sheet { Sheet }
import ./square { Outcome, Tool }

pub type State { pub readonly sheet: Sheet = Sheet() }

pub State is store.Tables

pub State is saved_state.Stored {
  fn rules(_before: State, _after: State, edit _tx: saved_state.Tx) {}
}

pub const database = saved_state.Database<State>.new()

// Returns once the stroke is on disk.
pub fn paint(tool: Tool, spots: [Spot]) -> List<Outcome> {
  database.change(rules.no_caller(), (state, _) => state.sheet.paint(tool, spots))
}
