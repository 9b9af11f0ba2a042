// The quality report agrees with the totals. The server doesn't call this.
import ../measures { Measure }
import ../periods { Periods }
import ../state { Player }
import ../survey { Survey }
import ../totals { Totals }
import ../viewing { Viewing, is_within }

// If the range holds the first and last events of every session, its times and counts are the
// totals'.
pub fn overall_equals_totals(players: [Player], steps: Periods, now: Moment) -> ProofOnly<Bool> {
  proved require every player in players {
    every session in player.history.sessions { is_within(session, steps.from_ms(), steps.to_ms()) }
  }

  claim result

  var survey = Survey(steps), totals = Totals()
  for player in players {
    invariant every measure: Measure { survey.total(measure) == totals.amount(measure) }

    survey.add(player.device, Viewing.of(player.history, now))
    totals.add_player(player, now)
  }

  overall = survey.overall()
  proof_only(every measure: Measure { overall.amount(measure) == totals.amount(measure) })
}
