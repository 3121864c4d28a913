// The stored data, and the rules that every change to it has to follow.
import server/saved_state
import server/store
import ./rejection { Rejection }
import ./sessions { Session }
import ./tastings { Tasting }
import ./terms { Code, max_tasters, Name }

const max_sessions = 10_000

// One sample, as served to one taster. It has at most one tasting, so a retry can't count twice.
pub data Serving { session: Name, taster: Name, code: Code }

fn Serving.key(self) -> (Name, Name, Code) { (@session, @taster, @code) }

data Enrolled {}

pub type State {
  pub readonly sessions: store.Table<Name, Session> = store.Table(),
  tasters: store.Table<(Name, Name), Enrolled> = store.Table(),  // By session, and then taster.
  tastings: store.Table<(Name, Name, Code), Tasting> = store.Table(),
}

pub State is store.Tables

pub fn State.new() -> State { State {} }

pub const database = saved_state.Database<State>.new()

pub State is saved_state.Stored {
  // This runs after every change, and nothing is saved if a rule is broken.
  fn rules(before: State, after: State, edit tx: saved_state.Tx) {
    closed_is_final = after.sessions.all_old_rows(before.sessions, session => not session.is_closed)
    kept_closed_is_final = tx.keeps_rule("a closed session never changes", closed_is_final)
    proved require kept_closed_is_final

    plan_is_fixed = after.sessions.all_changes(before.sessions, (_, was, now) => match (was, now) {
      (none, _) => true
      (some(earlier), some(later)) => later.has_plan_of(earlier)
      (some(_), none) => false
    })

    kept_plan_is_fixed = tx.keeps_rule("a session is never removed or replanned", plan_is_fixed)
    proved require kept_plan_is_fixed

    stays_enrolled = after.tasters.all_changes(before.tasters, (_, _, now) => now is not none)
    kept_stays_enrolled = tx.keeps_rule("a taster is never removed", stays_enrolled)
    proved require kept_stays_enrolled

    only_while_open = after.tasters.all_changes(
      before.tasters,
      (key, _, _) => before.is_open(key.0),
    ) and after.tastings.all_changes(before.tastings, (key, _, _) => before.is_open(key.0))
    kept_only_while_open =
      tx.keeps_rule("tasters and tastings only change in an open session", only_while_open)
    proved require kept_only_while_open

    never_replaced =
      after.tastings.all_changes(before.tastings, (_, was, now) => was is none or now is none)
    kept_never_replaced = tx.keeps_rule("one tasting never replaces another", never_replaced)
    proved require kept_never_replaced

    // The reports only look for enrolled tasters' tastings of the session's codes.
    can_be_counted = after.tastings.all_changes(
      before.tastings,
      (key, _, now) => now is none
        or (after.tasters.has((key.0, key.1))
          and after.sessions.read(key.0, session => session.has_code(key.2)) == true),
    )
    kept_can_be_counted =
      tx.keeps_rule("a tasting has an enrolled taster and a known code", can_be_counted)
    proved require kept_can_be_counted

    growth = after.tastings.size() - before.tastings.size()
    removed_alone = after.tastings.all_changes(before.tastings, (_, _, now) => if now is none {
      growth == -1
    } else {
      growth > 0
    })

    kept_removed_alone = tx.keeps_rule("tastings are only removed one at a time", removed_alone)
    proved require kept_removed_alone
  }
}

// Whether the two differ in nothing but the recipes behind the codes of open sessions.
pub spec fn State.looks_like(self, other: State) -> Bool {
  identical(@tasters, other.tasters)
    and identical(@tastings, other.tastings)
    and @sessions.count_in(:all) == other.sessions.count_in(:all)
    and every name: Name {
      match (@sessions.row(name), other.sessions.row(name)) {
        (some(ours), some(theirs)) => if ours.is_closed {
          identical(ours, theirs)
        } else {
          ours.looks_like(theirs)
        }
        (ours, theirs) => ours is none and theirs is none
      }
    }
}

// ## Changes

pub type Change =
  | open(name: Name, session: Session)
  | enroll(session: Name, tasters: List<Name>)
  | add_tasting(serving: Serving, tasting: Tasting)
  | discard(Serving)
  | close(session: Name)

// This is the only way for another module to edit the tables.
pub fn State.apply(edit self, change: Change) {
  // **Nothing is lost.** A tasting stays as it is, unless the change is the discard that names it.
  claim every serving: Serving {
    if (old self).saved(serving) is some(tasting) and change != :discard(serving) {
      @saved(serving) == some(tasting)
    }
  }

  // Nor does a tasting appear that wasn't sent.
  claim every serving: Serving {
    if (old self).saved(serving) is none and @saved(serving) is some(tasting) {
      change == :add_tasting(serving, tasting)
    }
  }

  // A tasting is accepted just when it's wanted, and a discard just when there's something to undo.
  claim if change is :add_tasting(serving, tasting) {
    succeeds == (old self).awaits(serving) and if succeeds { @saved(serving) == some(tasting) }
  }

  claim if change is :discard(serving) {
    succeeds == ((old self).is_open(serving.session) and (old self).saved(serving) is not none)
      and if succeeds { @saved(serving) is none }
  }

  // A session stays open, and so stays blind, until the close that names it.
  claim every name: Name {
    if (old self).is_open(name) { @is_open(name) == (change != :close(name)) }
  }

  match change {
    :open(name, session) => @open_session(name, session)
    :enroll(session, tasters) => @enroll(session, tasters)
    :add_tasting(serving, tasting) => @add_tasting(serving, tasting)
    :discard(serving) => @discard_tasting(serving)
    :close(session) => @close_session(session)
  }
}

// ## Sessions

pub fn State.session(self, name: Name) -> Session {
  claim if @sessions.row(name) is some(saved) { succeeds and result == saved } else { fails }

  @sessions.get(name) else fail Rejection.no_such_session
}

pub fn State.is_open(self, name: Name) -> Bool {
  claim result == (@sessions.row(name)?.is_closed == false)

  @sessions.get(name) is some(session) and not session.is_closed
}

pub fn State.session_names(self) -> List<Name> {
  claim every name: Name { result.has(name) == (@sessions.row(name) is not none) }
  claim every i in 1..result.size { result[i - 1] < result[i] }

  @sessions.keys_in(:all)
}

fn State.open_session(edit self, name: Name, session: Session) {
  if @sessions.has(name) { fail Rejection.session_exists }
  if @sessions.size() >= max_sessions { fail Rejection.too_many }
  @sessions.insert(name, session)
}

// Closing a session again does nothing, so it's safe to retry.
fn State.close_session(edit self, name: Name) {
  var session = @session(name)
  if session.is_closed { return }
  session.close()
  @sessions.put(name, session)
}

// ## Tasters

// Only enrolled tasters can taste, or a name mistyped at a booth would give its owner a second
// vote. Enrolling someone again does nothing.
fn State.enroll(edit self, session: Name, tasters: [Name]) {
  if @session(session).is_closed { fail Rejection.session_closed }
  add_tasters(edit @tasters, session, tasters)

  // A change that fails is rolled back.
  if @tasters.count_under(session) > max_tasters { fail Rejection.too_many }
}

fn add_tasters(edit enrolled: store.Table<(Name, Name), Enrolled>, session: Name, tasters: [Name]) {
  for taster in tasters {
    invariant every key: (Name, Name) {
      key.0 == session or enrolled.row(key) == (old enrolled).row(key)
    }

    invariant every key: (Name, Name) {
      (old enrolled).row(key) is none or enrolled.row(key) is not none
    }

    enrolled.put((session, taster), Enrolled {})
  }
}

// ## Tastings

pub spec fn State.saved(self, serving: Serving) -> Tasting? {
  @tastings.row((serving.session, serving.taster, serving.code))
}

pub spec fn State.awaits(self, serving: Serving) -> Bool {
  @sessions.row(serving.session) is some(session)
    and not session.is_closed
    and session.has_code(serving.code)
    and @tasters.row((serving.session, serving.taster)) is not none
    and @saved(serving) is none
}

pub fn State.check_can_taste(self, serving: Serving) {
  // This comes first, so that a booth that missed its reply can find out even after the close.
  if @tastings.has(serving.key()) { fail Rejection.already_tasted }

  session = @session(serving.session)
  if session.is_closed { fail Rejection.session_closed }
  if not @tasters.has((serving.session, serving.taster)) { fail Rejection.no_such_taster }
  if not session.has_code(serving.code) { fail Rejection.no_such_code }
}

fn State.add_tasting(edit self, serving: Serving, tasting: Tasting) {
  @check_can_taste(serving)
  @tastings.insert(serving.key(), tasting)
}

fn State.discard_tasting(edit self, serving: Serving) {
  if @session(serving.session).is_closed { fail Rejection.session_closed }
  if not @tastings.has(serving.key()) { fail Rejection.no_such_tasting }
  @tastings.remove(serving.key())
}

// ## Panels

// A session's tasters and their tastings. It has no way to the recipes, so nothing that's worked
// out from it can give one away.
pub type Panel {
  session: Name,
  enrolled: read store.Table<(Name, Name), Enrolled>,
  tastings: read store.Table<(Name, Name, Code), Tasting>,
}

pub fn State.panel(self, session: Name) -> Panel {
  claim every taster: Name {
    result.has(taster) == (@tasters.row((session, taster)) is not none)
  }

  claim every taster: Name {
    every code: Code {
      result.saved(taster, code) == @saved(Serving { session, taster, code })
    }
  }

  Panel { session, enrolled: @tasters, tastings: @tastings }
}

pub spec fn Panel.has(self, taster: Name) -> Bool { @enrolled.row((@session, taster)) is not none }

pub spec fn Panel.saved(self, taster: Name, code: Code) -> Tasting? {
  @tastings.row((@session, taster, code))
}

pub fn Panel.tasters(self) -> List<Name> {
  claim result.all_distinct(taster => taster)
  claim every taster: Name { result.has(taster) == @has(taster) }

  @enrolled.all().under(@session).keys().map(key => key.1)
}

pub fn Panel.tasting(self, taster: Name, code: Code) -> Tasting? {
  @tastings.get((@session, taster, code))
}

pub fn Panel.codes_tasted(self, taster: Name) -> List<Code> {
  @tastings.all().under((@session, taster)).keys().map(key => key.2)
}
