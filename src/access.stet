// Who is calling, and what they may see.
import net
import server/auth_throttle
import server/config
import /share/ids { SubmissionId }
import ./rejection { Rejection }

pub type Caller = team(name: Text) | organizer(name: Text)

pub spec fn may_see(caller: Caller, team: Str) -> Bool {
  caller is :organizer(_) or may_change(caller, team)
}

pub spec fn may_change(caller: Caller, team: Str) -> Bool { caller is :team(name) and name == team }

pub type Roster { teams: config.Tokens, organizers: config.Tokens }

pub fn Roster.from_env() -> Roster {
  Roster {
    teams: config.tokens_from_env("TEAMS"),
    organizers: config.tokens_from_env("ORGANIZERS"),
  }
}

// A token that's on both lists gets only a team's rights.
pub fn Roster.identify(self, socket: net.Conn, token: Str) -> auth_throttle.Outcome<Caller> {
  match auth_throttle.verify_token_text(socket, token, @teams) {
    :valid(name) => :valid(:team(name))
    :try_later => :try_later
    :invalid => match auth_throttle.verify_token_text(socket, token, @organizers) {
      :valid(name) => :valid(:organizer(name))
      :try_later => :try_later
      :invalid => :invalid
    }
  }
}

// Returns the team that the caller submits for.
pub fn Caller.own_team(self) -> Text {
  :team(name) = self else fail Rejection.denied
  name
}

pub fn Caller.check_may_see(self, id: SubmissionId) {
  claim succeeds == (self is :organizer(_) or self == :team(id.team))

  if self is :team(name) and name != id.team { fail Rejection.denied }
}

pub fn Caller.check_may_change(self, id: SubmissionId) {
  claim succeeds == (self == :team(id.team))

  if @own_team() != id.team { fail Rejection.denied }
}
