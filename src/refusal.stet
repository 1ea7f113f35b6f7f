// Why a request was refused. The client gets "ERR" and the case's name.
pub type Refusal =
  | unknown_command
  | bad_arguments
  | same_captain  // One person was named as both captains.
  | id_in_use     // The lane has a game with that id, and another bowler or other captains.
  | no_such_game
  | out_of_order  // An entry with an earlier number hasn't arrived.
  | conflict      // The game has a different entry with that number.
  | impossible    // The rolls couldn't have been bowled.
  | game_over     // The game has all of its rolls.
  | too_many_corrections
