// Who may read the figures. Editors and engineers sign in with tokens from the settings.
import settings
import server/auth
import server/config
import server/http
import server/verbs

pub const editor_role = 1
const engineer_role = 2

// An editor or an engineer.
pub type Staff = http.Staff<Text>
pub type Engineer = verbs.HasRole<Text, engineer_role>

pub fn is_engineer(caller: Staff) -> Bool { caller.role >= engineer_role }

pub type Tokens { editors: config.Tokens, engineers: config.Tokens }

pub fn Tokens.from_env() -> Tokens {
  editors = config.tokens_from_env("EDITOR_TOKENS")
  engineers = config.tokens_from_env("ENGINEER_TOKENS")
  if editors.overlaps(engineers) {
    fail settings.invalid("EDITOR_TOKENS", "has a token that's in ENGINEER_TOKENS too")
  }

  Tokens { editors, engineers }
}

pub fn Tokens.sign_in(self, request: http.SignInRequest) -> auth.SignIn<Text> {
  if auth.verify_token(request.bearer(), @engineers) is some(proof) {
    return auth.by_proof(proof, engineer_role)
  }

  auth.by_proof(auth.verify_token(request.bearer(), @editors), editor_role)
}
