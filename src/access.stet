// Who may do what. A handler's first parameter names the lowest role that may call it.
import codec
import settings
import server/auth
import server/config
import server/http
import server/verbs
import ./state { database, Key }

// Each role includes those below it.
const display_role = 0
pub const staff_role = 1
pub const dispatcher_role = 2
pub const admin_role = 3

pub type Staff = verbs.HasRole<Text, staff_role>
pub type Dispatcher = verbs.HasRole<Text, dispatcher_role>
pub type Admin = verbs.HasRole<Text, admin_role>

pub type Personnel { admins: config.Tokens, dispatchers: config.Tokens, staff: config.Tokens }

pub fn Personnel.from_env() -> Personnel {
  Personnel {
    admins: config.tokens_from_env("ADMIN_TOKENS"),
    dispatchers: if settings.has("DISPATCHER_TOKENS") {
      config.tokens_from_env("DISPATCHER_TOKENS")
    } else {
      config.empty_tokens()
    },
    staff: if settings.has("STAFF_TOKENS") {
      config.tokens_from_env("STAFF_TOKENS")
    } else {
      config.empty_tokens()
    },
  }
}

// A token that's in several lists gets the lowest of their roles.
pub fn sign_in(personnel: Personnel, request: http.SignInRequest) -> auth.SignIn<Text> {
  if auth.verify_token(request.bearer(), personnel.staff) is some(proof) {
    return auth.by_proof(proof, staff_role)
  }

  if auth.verify_token(request.bearer(), personnel.dispatchers) is some(proof) {
    return auth.by_proof(proof, dispatcher_role)
  }

  if auth.verify_token(request.bearer(), personnel.admins) is some(proof) {
    return auth.by_proof(proof, admin_role)
  }

  // A display hangs in a public place, so its token is good for polling and nothing else.
  auth.restrict_to_routes_of_kind("display", auth.by_hash(request.bearer(), hash => {
    ((station, id), _) =
      database.state().displays.find(it => it.token, codec.hex(hash)) else return :unknown
    :found("display:{station}/{id}", display_role)
  }))
}

// Returns the key of the display that signed in with this id.
pub fn display_key(caller_id: Str) -> Key? {
  (station, id) = (try caller_id.strip_prefix("display:")).cut('/')
  (station, try id)
}
