// Proves that no reply depends on an open session's recipes. Nothing calls this code.
//
// Take two servers whose open sessions have other recipes behind the same codes. They start out
// alike, give the same reply to each request, and stay alike until such a session is closed.
import ./booth { Booth }
import ./leader
import ./protocol { Query }
import ./rejection { Rejection }
import ./sessions { Sample, Session }
import ./state { Change, Serving, State }
import ./terms { Code, Name }

type Outcome = replied(Text) | refused(Rejection)

fn outcome(respond: fn() -> Text fails Rejection) -> Outcome {
  :replied(respond() catch reason { return :refused(reason) })
}

fn refusal(edit state: State, change: Change) -> Rejection? {
  state.apply(change) catch reason { return reason }
  none
}

// The samples may be in any order, and any of them may share a recipe.
pub proof fn plans_look_alike(sensations: [Name], ours: [Sample], theirs: [Sample]) {
  require every code: Code {
    ours.any(sample => sample.code == code) == theirs.any(sample => sample.code == code)
  }

  claim if Session(sensations, ours) returns one {
    if Session(sensations, theirs) returns other { one.looks_like(other) }
  }
}

pub fn opening_shows_no_recipe(
  edit one: State,
  edit other: State,
  name: Name,
  ours: Session,
  theirs: Session,
) -> Bool fails nothing {
  proved require one.looks_like(other) and ours.looks_like(theirs) and not ours.is_closed
  claim result and one.looks_like(other)

  refusal(edit one, :open(name, ours)) == refusal(edit other, :open(name, theirs))
}

pub fn a_query_shows_no_recipe(one: State, other: State, query: Query) -> Bool fails nothing {
  proved require one.looks_like(other)
  claim result

  ours = outcome(() => leader.answer(one, query))
  theirs = outcome(() => leader.answer(other, query))
  match query {
    :progress(name) => {
      prove identical(one.panel(name), other.panel(name))
      prove ours == theirs
    }
    :recipes(_) => {
      prove ours == theirs
    }
    :report(name, _) => {
      prove identical(one.panel(name), other.panel(name))
      prove ours == theirs
    }
    :sessions => {
      proof same_names(one.session_names(), other.session_names())
      prove ours == theirs
    }
  }

  ours == theirs
}

proof fn same_names(ours: [Name], theirs: [Name]) {
  require every name: Name { ours.has(name) == theirs.has(name) }
  require every i in 1..ours.size { ours[i - 1] < ours[i] }
  require every i in 1..theirs.size { theirs[i - 1] < theirs[i] }

  claim ours == theirs

  same_members_sorted(ours, theirs, (a, b) => a < b)
}

pub fn a_start_shows_no_recipe(one: State, other: State, booth: Booth, serving: Serving) -> Bool
    fails nothing {
  proved require one.looks_like(other)
  claim result

  var first = copy booth, second = copy booth
  outcome(() => first.start(one, serving)) == outcome(() => second.start(other, serving))
    and first == second
}

pub fn a_change_shows_no_recipe(edit one: State, edit other: State, change: Change) -> Bool
    fails nothing {
  proved require one.looks_like(other)
  claim result
  claim one.looks_like(other)
    or (change is :close(name) and (old one).sessions.row(name) != (old other).sessions.row(name))

  refusal(edit one, change) == refusal(edit other, change)
}
