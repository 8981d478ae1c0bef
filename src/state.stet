// The stored tables, and the rules that every change to them has to follow.
import server/saved_state
import server/store

pub data Submission { piece_count: Size, verified_count: Size = 0, completed_at: Moment? = none }

pub type State {
  pub readonly submissions: store.Table<(Text, Int), Submission, store.OnDisk> = store.Table(),
}

pub State is store.Tables

pub const database = saved_state.Database<State>.new()

pub State is saved_state.Stored {
  fn rules(_before: State, _after: State, edit _tx: saved_state.Tx) {}
}
