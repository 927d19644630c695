// What's recorded about each batch.
import ./batch { Status }
import ./food { Stage }
import ./units { BatchId, Celsius, Downtime, Label, Portions }

pub type Event =
  | opened(dish: Label, portions: Portions)
  | taken_from(parents: List<BatchId>, dish: Label, portions: Portions)
  | measured(Celsius)
  | moved(Stage)
  | lapsed(from: Stage)  // A reading showed that it wasn't kept hot or cold.
  | became(Status)
  | resumed(Downtime)
  | called(note: Label)  // Its shelter was told of its recall.
  | returned(shelter: Label, reason: Label)

pub data Entry { at: Moment, event: Event }
