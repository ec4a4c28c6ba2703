// Why a request was rejected. The client gets "ERR", the case's name and its explanation.
pub table Rejection | explanation: Str {
  unknown           | "there is no such command"
  encoding          | "the line is not UTF-8"
  denied            | "begin with AUTH, a role and a valid token, and wait after several wrong tries"
  forbidden         | "only a designer may do that"
  args              | "the command has the wrong arguments"
  bad_name          | "a name is one word of up to 96 bytes, with no = in it"
  bad_number        | "a number is malformed or out of range"
  bad_rule          | "a kind or a setting is unknown, repeated or missing"
  not_found         | "there is no such battle"
  not_a_hit         | "that event is missing, is not a hit, or names someone who has not joined"
  conflict          | "this contradicts what was sent before, so the battle is now disputed"
  full              | "the rulebook has no room for another rule"
}
