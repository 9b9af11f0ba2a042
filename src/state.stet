// The stored data, and the rules that every change to it follows.
import uuid { Uuid }
import server/saved_state
import server/store
import ./event { Event }
import ./history { History }
import ./quota { Spending }
import ./replay { stays_up_to_date }

const id_characters = ascii_set("abcdefghijklmnopqrstuvwxyz0123456789-")

pub type BroadcastId = Text where 1 <= it.size <= 100 and it.bytes.all(b => id_characters.has(b))
pub type Title = Text where not it.is_blank() and it.char_count() <= 200

pub data Broadcast { title: Title, starts_at: Moment, ends_at: Moment } where starts_at < ends_at

pub type Device = Text where not it.is_blank() and it.char_count() <= 64

// All but the device is worked out from the player's events, so that reports needn't read those.
pub data Player {
  device: Device,
  history: History,
  event_count: Int,
  // The highest number that has arrived, by which late and missing events are told. `history` keeps
  // its own for reading gaps, but that was added later, and only this one is in every stored row.
  last_seq: Int,
  next_seq: Int,  // the lowest number that hasn't arrived
  unknown_events: Int = 0,
}

pub fn Player.missing_events(self) -> Int { @last_seq - @event_count }

// The name has to match exactly. If no device is asked for, every player matches.
pub fn Player.is_on(self, device: Text?) -> Bool { device is none or device == @device }

// Keyed by the broadcast, the player and the event's number.
pub type Events = store.Table<(Text, Uuid, Int), Event, store.OnDisk>

// Every player's row follows this version of the rules, apart from any after `resume_after`.
pub data Rebuild { rules_version: Int = 1, resume_after: (Text, Uuid)? = none }

pub type State {
  pub broadcasts: store.Table<Text, Broadcast> = store.Table(),
  pub players: store.Table<(Text, Uuid), Player, store.OnDisk> = store.Table(),  // by broadcast
  pub events: Events = store.Table(),
  pub rebuild: Rebuild = Rebuild {},
  pub spending: Spending = store.Table(),
}

pub State is store.Tables

pub const database = saved_state.Database<State>.new()

pub State is saved_state.Stored {
  // This runs after every change, whichever route made it. If a rule is broken, nothing is saved.
  fn rules(before: State, after: State, edit tx: saved_state.Tx) {
    // A new table won't compile until it's listed here. Give it a rule, or write `name: _`.
    State { broadcasts, players: _, events, rebuild: _, spending: _ } = after

    by_staff = broadcasts.all_changes(before.broadcasts, (_, _, _) => tx.user_id != "")
    tx.guard_rule("only staff can change a broadcast", by_staff)

    none_lost = events.all_changes(before.events, (_, old_event, new_event) => {
      was = old_event else return true
      new_event is some(kept) and not was.outranks(kept)
    })

    kept_events = tx.keeps_rule("an event gives way only to one that outranks it", none_lost)
    proved require kept_events

    // No route lets a player's row fall out of step with its events. That's too slow to guard.
    if not tx.skips_proof {
      proved require stays_up_to_date(before, after)
    }
  }
}
