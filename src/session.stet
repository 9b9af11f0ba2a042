// One unbroken stretch of viewing, with every millisecond of it sorted into an activity.
import json { Json }
import time
import server/store
import ./event { Event, UnixMs }
import ./playback { Activity, Playback, Seek }

pub type SpanMs = Int where 1 <= it <= time.max_millis
pub data Span { activity: Activity, ms: SpanMs }

// A session that follows a silence has no startup, unless it begins with `play` and needs a frame.
pub type Startup = waiting | done | not_needed

pub type Session {
  pub readonly first_ms: UnixMs,
  pub readonly last_ms: UnixMs,
  pub readonly spans: List<Span> = [],  // in order, and neighbors have different activities
  pub readonly playback: Playback,      // as it is at `last_ms`
  pub readonly startup: Startup,
  pub readonly quality_changes: Int = 0,
  pub readonly has_ended: Bool = false,  // The player said so, with an `end` event.
  // If it begins stalled, that's the rest of a stall that belongs to an earlier session.
  pub readonly resumes_stall: Bool = false,
}
  claim @first_ms <= @last_ms
  claim @spans.sum(span => span.ms) == @last_ms - @first_ms

pub Session is store.Row

pub fn Session.new(at_ms: UnixMs, playback: Playback) -> Session {
  startup: Startup = if playback.wait is :first_frame { :waiting } else { :not_needed }
  Session { first_ms: at_ms, last_ms: at_ms, playback, startup }
}

// A session that goes on after a silence. Any wait that it begins in has been counted already.
pub fn Session.resumed(at_ms: UnixMs, playback: Playback) -> Session {
  resumes_stall = playback.activity() is :stalled
  Session { first_ms: at_ms, last_ms: at_ms, playback, startup: :not_needed, resumes_stall }
}

// A session whose first frame was ready before its `play`, so that its startup takes no time.
pub fn Session.preloaded(at_ms: UnixMs, seek: Seek) -> Session {
  playback = Playback(seek).after(:buffer_ready, at_ms)
  Session { first_ms: at_ms, last_ms: at_ms, playback, startup: :done }
}

pub fn Session.length_ms(self) -> Int { @last_ms - @first_ms }

// The event's number decides its place, so if it's dated too early, it just takes no time.
pub fn Session.add(edit self, event: Event) {
  if event.at_ms > @last_ms {
    extend(edit @spans, Span { activity: @playback.activity(), ms: event.at_ms - @last_ms })
    @last_ms = event.at_ms
  }

  @playback = @playback.after(event.kind, @last_ms)
  if @startup is :waiting and event.kind is :buffer_ready { @startup = :done }
  if event.kind is :quality_changed { @quality_changes += 1 }
  if event.kind is :end { @has_ended = true }
}

fn extend(edit spans: List<Span>, span: Span) {
  if edit spans.last() is some(last) and last.activity == span.activity {
    last.ms += span.ms
  } else {
    spans.push(span)
  }
}

pub data Times is Json {
  starting_ms: Int = 0,
  playing_ms: Int = 0,
  paused_ms: Int = 0,
  seeking_ms: Int = 0,
  stalled_ms: Int = 0,
}

pub fn Times.plus(self, other: Times) -> Times {
  Times {
    starting_ms: @starting_ms + other.starting_ms,
    playing_ms: @playing_ms + other.playing_ms,
    paused_ms: @paused_ms + other.paused_ms,
    seeking_ms: @seeking_ms + other.seeking_ms,
    stalled_ms: @stalled_ms + other.stalled_ms,
  }
}

pub fn Session.times(self) -> Times {
  claim result.starting_ms
      + result.playing_ms
      + result.paused_ms
      + result.seeking_ms
      + result.stalled_ms
    == @last_ms - @first_ms

  Times {
    starting_ms: @ms_in(:starting),
    playing_ms: @ms_in(:playing),
    paused_ms: @ms_in(:paused),
    seeking_ms: @ms_in(:seeking),
    stalled_ms: @ms_in(:stalled),
  }
}

pub fn Session.ms_in(self, activity: Activity) -> Int {
  @spans.sum(span => if span.activity == activity { span.ms } else { 0 })
}
