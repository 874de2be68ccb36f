// Who is calling. Administrators' and analysts' tokens come from settings.
import settings
import server/auth
import server/config
import server/http
import server/verbs

const analyst_role = 1
pub const admin_role = 2

pub type Admin = http.Staff<Text>

// An administrator counts as an analyst too.
pub type Analyst = verbs.HasRole<Text, analyst_role>

pub type People { admins: config.Tokens, analysts: config.Tokens }

pub fn People.from_settings() -> People {
  admins = config.tokens_from_env("ADMIN_TOKENS")
  if not settings.has("ANALYST_TOKENS") {
    return People { admins, analysts: config.empty_tokens() }
  }

  analysts = config.tokens_from_env("ANALYST_TOKENS")
  if analysts.overlaps(admins) {
    fail settings.invalid("ANALYST_TOKENS", "overlaps ADMIN_TOKENS")
  }

  People { admins, analysts }
}

pub fn sign_in(people: People, request: http.SignInRequest) -> auth.SignIn<Text> {
  if auth.verify_token(request.bearer(), people.admins) is some(proof) {
    return auth.by_proof(proof, admin_role)
  }

  auth.by_proof(auth.verify_token(request.bearer(), people.analysts), analyst_role)
}
