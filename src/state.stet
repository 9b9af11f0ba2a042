// The stored data, and the rules that every change to it follows.
import server/saved_state
import server/store

const id_characters = ascii_set("abcdefghijklmnopqrstuvwxyz0123456789-")

pub type BroadcastId = Text where 1 <= it.size <= 100 and it.bytes.all(b => id_characters.has(b))
pub type Title = Text where not it.is_blank() and it.char_count() <= 200

pub data Broadcast { title: Title, starts_at: Moment, ends_at: Moment } where starts_at < ends_at

pub type State { pub broadcasts: store.Table<Text, Broadcast> = store.Table() }

pub State is store.Tables

pub const database = saved_state.Database<State>.new()

pub State is saved_state.Stored {
  // This runs after every change, whichever route made it. If a rule is broken, nothing is saved.
  fn rules(before: State, after: State, edit tx: saved_state.Tx) {
    // A new table won't compile until it's listed here. Give it a rule, or write `name: _`.
    State { broadcasts } = after

    by_staff = broadcasts.all_changes(before.broadcasts, (_, _, _) => tx.user_id != "")
    tx.guard_rule("only staff can change a broadcast", by_staff)
  }
}
