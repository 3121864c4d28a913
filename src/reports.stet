// The results of a closed session, as the leader reads them.
import ./differences { leads }
import ./gathering
import ./profiles { Profile }
import ./protocol { Report }
import ./rejection { Rejection }
import ./spans { Span }
import ./state { Serving, State }
import ./tallies { one_vote, Tally }
import ./terms { moment_count, MomentIndex, Name, SensationIndex }

// Returns the reply.
pub fn write(state: State, session: Name, report: Report) -> Text {
  names = state.session(session).sensations
  match report {
    :sequence(recipe) => {
      profile = profile_of(state, session, recipe)
      listing(profile.sequence().map(span => span_line(span, names)), [profile])
    }
    :shares(recipe) => {
      profile = profile_of(state, session, recipe)
      lines = List.filled_by(moment_count, moment => shares_line(profile, moment, names))
      listing(lines, [profile])
    }
    :compare(first_recipe, second_recipe) => {
      first = profile_of(state, session, first_recipe)
      second = profile_of(state, session, second_recipe)
      var found = leads(first, second).map(span => (span, first_recipe))
      found.append(leads(second, first).map(span => (span, second_recipe)))
      found.sort_by(((span, _)) => (span.start, span.sensation))
      listing(found.map(((span, recipe)) => "{span_line(span, names)} {recipe}"), [first, second])
    }
  }
}

fn profile_of(state: State, session: Name, recipe: Name) -> Profile {
  claim if succeeds {
    result.tally == gathering.tally(state, session, state.session(session).codes_of(recipe))
  }

  plan = state.session(session)
  codes = plan.codes_of(recipe)
  if codes.is_empty() { fail Rejection.no_such_recipe }
  Profile(gathering.tally(state, session, codes), plan.sensations.size)
}

// The first line says how many tasters each recipe had, and how many votes a sensation needed.
fn listing(lines: [Text], profiles: [Profile]) -> Text {
  tasters = profiles.map(profile => "{profile.tally.tasters}").join(",")
  thresholds = profiles.map(profile => "{profile.threshold}").join(",")
  protocol.listing(lines, " tasters={tasters} threshold={thresholds}")
}

fn span_line(span: Span, names: [Name]) -> Text {
  "{span.start} {span.end} {names[span.sensation]}"
}

fn shares_line(profile: Profile, moment: MomentIndex, names: [Name]) -> Text {
  var line = "{moment}"
  for sensation in profile.sensations_at(moment) {
    line.add(" {names[sensation]}={percent(profile, moment, sensation)}")
  }

  line
}

fn percent(profile: Profile, moment: MomentIndex, sensation: SensationIndex) -> Text {
  all_votes = profile.tally.tasters * one_vote
  tenths = (1_000 * profile.weight(moment, sensation) + all_votes / 2) / all_votes
  "{tenths / 10}.{tenths % 10}"
}
