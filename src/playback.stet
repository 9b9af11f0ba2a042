// What a player is doing, as far as its events tell.
import server/store
import ./event { Kind, UnixMs }

// Every moment of a session is in exactly one of these.
pub type Activity = starting | playing | paused | seeking | stalled

// A buffer that runs out this soon after a seek has landed is still part of that seek.
pub const seek_grace_ms = 2000

// What the picture is waiting for.
pub type Wait = first_frame | seek | refill | nothing

// The viewer's latest seek. It lands when the player has buffered the new position, or when an
// `end` cuts it short.
pub type Seek = not_made | under_way | landed(UnixMs)

pub fn Seek.after(self, kind: Kind, at_ms: UnixMs) -> Seek {
  if kind is :seek { return :under_way }

  // A seek lands only once, or a run of stalls could each excuse the next.
  if self is :under_way and kind is :buffer_ready | :end { :landed(at_ms) } else { self }
}

pub type Playback {
  pub readonly is_paused: Bool = false,
  pub readonly wait: Wait = :first_frame,
  // This decides whether buffering is a stall. It stops changing when its session closes, so
  // `History.seek` is kept too, which carries a seek across an `end`.
  pub readonly seek: Seek = :not_made,
}
  claim if @seek is :under_way { @wait is :first_frame | :seek }

pub Playback is store.Row

pub fn Playback.new(seek: Seek = :not_made) -> Playback { Playback { seek } }

// A viewer who has paused isn't waiting for anything, whatever the buffer does.
pub fn Playback.activity(self) -> Activity {
  if @is_paused { return :paused }
  match @wait {
    :first_frame => :starting
    :seek => :seeking
    :refill => :stalled
    :nothing => :playing
  }
}

pub fn Playback.after(self, kind: Kind, at_ms: UnixMs) -> Playback {
  match kind {
    :play => Playback { ..self, is_paused: false }
    :pause => Playback { ..self, is_paused: true }
    :seek => {
      // A seek before the first frame, as to where the viewer left off, is part of starting.
      wait: Wait = if @wait is :first_frame { :first_frame } else { :seek }
      Playback { ..self, wait, seek: :under_way }
    }
    :buffer_empty => {
      if @wait is not :nothing { return self }
      Playback { ..self, wait: if @has_just_landed(at_ms) { :seek } else { :refill } }
    }
    :buffer_ready => Playback { ..self, wait: :nothing, seek: @seek.after(kind, at_ms) }
    :player_seek | :quality_changed | :heartbeat | :end | :unknown => self
  }
}

fn Playback.has_just_landed(self, at_ms: UnixMs) -> Bool {
  @seek is :landed(landed_ms) and at_ms - landed_ms <= seek_grace_ms
}
