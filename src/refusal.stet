// Why a request was refused. The client gets "ERR" and the case's name.
pub type Refusal =
  | unknown_command
  | bad_arguments
  | same_captain  // One person was named as both captains.
  | id_in_use     // The lane has a game with that id, and another bowler or other captains.
