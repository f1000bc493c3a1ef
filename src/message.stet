// What the program has to tell the user. bottom_line.stet has the words.
import ./loading { LoadError }
import ./refusal { Runaway }

pub type Message =
  | unknown_name(line: Int, name: Text, others: Size)
  | reloaded
  | reload_failed(LoadError)
  | reload_refused(Runaway)
  | no_features
  | switched(feature: Size, Changes?)
  | switch_refused(Runaway)
  | found(number: Size, total: Size)  // `number` says which hit was opened, counting from 1
  | not_found

// How many clusters a switch drew differently, and the position of the first of them.
pub data Changes { count: Size, first: Size }
