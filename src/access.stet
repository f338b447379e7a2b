// Who is calling. A handler's first parameter says which callers it accepts.
import server/auth
import server/config
import server/http

pub const manager_role = 2

pub fn sign_in(managers: config.Tokens, request: http.SignInRequest) -> auth.SignIn<Text> {
  auth.by_proof(auth.verify_token(request.bearer(), managers), manager_role)
}
