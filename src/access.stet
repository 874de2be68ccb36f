// Who is calling. Administrators' tokens come from a setting.
import server/auth
import server/config
import server/http

pub const admin_role = 2

pub type Admin = http.Staff<Text>

pub type People { admins: config.Tokens }

pub fn People.from_settings() -> People {
  People { admins: config.tokens_from_env("ADMIN_TOKENS") }
}

pub fn sign_in(people: People, request: http.SignInRequest) -> auth.SignIn<Text> {
  auth.by_proof(auth.verify_token(request.bearer(), people.admins), admin_role)
}
