// Who is calling. Administrators' and analysts' tokens come from settings, and a sender's is
// issued with its inbox.
import codec
import error
import settings
import server/auth
import server/config
import server/http
import server/verbs
import ./state { database }

const sender_role = 0
const analyst_role = 1
pub const admin_role = 2

pub type Admin = http.Staff<Text>

// An administrator counts as an analyst too.
pub type Analyst = verbs.HasRole<Text, analyst_role>

// The sender of the inbox that the path names.
pub check Sender { pub readonly inbox: Text, pub readonly caller: http.SignedIn<Text> }

data InPath { inbox: Text }

pub Sender is verbs.Caller<Text> {
  checks = ["sender"]
  fn admit(take by: http.SignedIn<Text>, given: InPath, edit _tx: verbs.NoDatabase) -> Sender {
    if by.role != sender_role or by.id != sender_id(given.inbox) { fail error.forbidden() }
    Sender { inbox: given.inbox, caller: by }
  }
}

pub fn sender_id(inbox: Str) -> Text { "inbox:{inbox}" }

pub type People { admins: config.Tokens, analysts: config.Tokens }

pub fn People.from_settings() -> People {
  admins = config.tokens_from_env("ADMIN_TOKENS")
  if not settings.has("ANALYST_TOKENS") {
    return People { admins, analysts: config.empty_tokens() }
  }

  analysts = config.tokens_from_env("ANALYST_TOKENS")
  if analysts.overlaps(admins) {
    fail settings.invalid("ANALYST_TOKENS", "overlaps ADMIN_TOKENS")
  }

  People { admins, analysts }
}

pub fn sign_in(people: People, request: http.SignInRequest) -> auth.SignIn<Text> {
  if auth.verify_token(request.bearer(), people.admins) is some(proof) {
    return auth.by_proof(proof, admin_role)
  }

  if auth.verify_token(request.bearer(), people.analysts) is some(proof) {
    return auth.by_proof(proof, analyst_role)
  }

  auth.by_hash(request.bearer(), hash => {
    (inbox, _) = database.state().inboxes.find(it => it.token, codec.hex(hash)) else return :unknown
    :found(sender_id(inbox), sender_role)
  })
}
