// What the deck can be told to do.
import ./callers { CallerId }
import ./passage { Passage }
import ./units { Direction, Position, Speed }

// The deck's order goes back to `stop` once it has been carried out.
pub type Order =
  | stop
  | play
  | wind(Direction, Speed)
  | locate(cue: Position)
  | transfer(Passage, owner: CallerId)
