// Why a request was refused. The client gets "ERR" and the case's name, which README.md explains.
//
// After a line that isn't a command, the client may be speaking another protocol, so its later
// lines mustn't be run. Any refusal of an AUTH line ends the connection too, whatever this says.
pub table Refusal      | ends_connection: Bool {
  unknown_command      | true
  too_long             | true
  bad_token            | true
  unavailable          | true
  bad_arguments        | false
  forbidden            | false
  no_such_lane         | false
  no_such_captain      | false
  same_captain         | false
  id_in_use            | false
  no_such_match        | false
  no_such_game         | false
  out_of_order         | false
  conflict             | false
  impossible           | false
  game_over            | false
  too_many_corrections | false
  unfinished           | false
  stale                | false
  locked               | false
  no_such_place        | false
  wrong_captains       | false
  already_placed       | false
}
