// The devices' audiences add up to the whole. The server doesn't call this.
import uuid { Uuid }
import ../audience { Audience, is_watching, watching }
import ../state { Player, State }

// `devices` has each of the broadcast's devices once, and may have unknown names too.
pub fn devices_add_up(state: State, broadcast: Str, devices: [Text], at_ms: Int) -> Bool {
  proved require names_each_once(devices, state.players.contents(), broadcast)
  claim result

  var viewers = 0
  for device in devices {
    viewers += Audience.of_broadcast(state, broadcast, device).viewers_at(at_ms)
  }

  proof is_on_one_device(state.players.contents(), broadcast, devices, at_ms)
  viewers == Audience.of_broadcast(state, broadcast, none).viewers_at(at_ms)
}

spec fn names_each_once(
  devices: [Text],
  players: SpecMap<(Text, Uuid), Player>,
  broadcast: Str,
) -> Bool {
  every key: (Text, Uuid) {
    if key.0 == broadcast and players.get(key) is some(player) {
      devices.count(name => name == player.device) == 1
    }
  }
}

proof fn is_on_one_device(
  players: SpecMap<(Text, Uuid), Player>,
  broadcast: Str,
  devices: [Text],
  at_ms: Int,
) {
  require names_each_once(devices, players, broadcast)
  claim devices.sum(name => watching(players, broadcast, name, at_ms))
    == watching(players, broadcast, none, at_ms)
  decreases players.size()

  if players.entry_list().first() is some(row) {
    is_on_one_device(players.without(row.key), broadcast, devices, at_ms)
    adds_one_for_each_mention(players, row.key, row.value, broadcast, devices, at_ms)
  }
}

// A player who's watching adds one to the sum each time that its device is listed.
proof fn adds_one_for_each_mention(
  players: SpecMap<(Text, Uuid), Player>,
  key: (Text, Uuid),
  player: Player,
  broadcast: Str,
  devices: [Text],
  at_ms: Int,
) {
  require identical(players.get(key), some(player))
  claim devices.sum(name => watching(players, broadcast, name, at_ms))
    == devices.sum(name => watching(players.without(key), broadcast, name, at_ms))
      + if key.0 == broadcast and is_watching(player.history.sessions, at_ms) {
        devices.count(name => name == player.device)
      } else {
        0
      }

  if not devices.is_empty() {
    adds_one_for_each_mention(players, key, player, broadcast, devices[..devices.size - 1], at_ms)
  }
}
