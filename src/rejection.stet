// Why a request was refused. The client gets "ERR" and the case's name. No case holds any data, so
// a refusal can't quote a recipe's name.
pub type Rejection =
  | denied  // The sign-in failed, or the command isn't for this role.
  | busy    // The server is short of memory or of connections. Try again later.
  | unknown_command
  | bad_argument  // An argument is missing, extra, malformed or out of range.
  | duplicate     // A list has the same sensation, code or recipe twice.
  | too_few       // A session needs two sensations and a sample.
  | too_many      // It would go over one of the server's limits.
  | session_exists
  | session_open  // Recipes and results are hidden until the session closes.
  | session_closed
  | no_such_session
  | no_such_recipe
  | no_such_code
  | no_such_taster
  | no_such_sensation
  | no_such_tasting
  | already_tasted  // This taster's tasting of this code has been saved.
  | not_started     // The booth has no tasting under way.
  | out_of_order    // A press or a stop is earlier than the press before it.
  | empty_tasting   // No sensation was held for any time.
