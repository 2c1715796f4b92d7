// Who the callers are. A route for supervisors takes a `Supervisor`, and one that technicians may
// use too takes an `Employee`.
import error
import settings
import server/auth
import server/config
import server/http
import server/saved_state { Tx }

pub const technician_role = 1
pub const supervisor_role = 2

pub type Employee = http.SignedIn<Text>
pub type Supervisor = http.Staff<Text>

// A route that takes a `Supervisor` has refused everyone else already, but a proof of `State.rules`
// only sees the change. So a change that's for supervisors alone begins with this.
pub fn check_supervisor(tx: Tx) {
  claim succeeds == (tx.role >= supervisor_role)

  if tx.role < supervisor_role { fail error.forbidden() }
}

// A change that would store a withdrawn reading or move again calls this first.
pub fn check_may_bring_back(tx: Tx) {
  claim succeeds == (tx.role >= supervisor_role)

  if tx.role < supervisor_role {
    fail error.conflict(
      "that was withdrawn, and only a supervisor can enter it again",
      code: "withdrawn",
    )
  }
}

pub type Tokens { technicians: config.Tokens, supervisors: config.Tokens }

pub fn read_tokens() -> Tokens {
  technicians = config.tokens_from_env("TECHNICIAN_TOKENS")
  supervisors = config.tokens_from_env("SUPERVISOR_TOKENS")
  if technicians.overlaps(supervisors) {
    fail settings.invalid("SUPERVISOR_TOKENS", "has a token that's also a technician's")
  }

  Tokens { technicians, supervisors }
}

pub fn Tokens.sign_in(self, request: http.SignInRequest) -> auth.SignIn<Text> {
  if auth.verify_token(request.bearer(), @supervisors) is some(proof) {
    return auth.by_proof(proof, supervisor_role)
  }

  auth.by_proof(auth.verify_token(request.bearer(), @technicians), technician_role)
}
