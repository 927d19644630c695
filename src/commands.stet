// Carries out the commands that change the kitchen.
import ./kitchen { Kitchen }
import ./protocol { Command }
import ./queries
import ./units { BatchId }

// Returns the reply.
pub fn run(edit kitchen: Kitchen, command: Command) -> Text {
  match command {
    :open(dish, portions) => {
      id = kitchen.open(dish, portions)
      confirm(kitchen, id)
    }
    :record(id, temperature) => {
      stage = kitchen.batch(id).food.stage
      kitchen.record(id, temperature)
      if kitchen.batch(id).food.stage == stage { return confirm(kitchen, id) }
      "  WARNING: it wasn't kept {stage.name}, so it counts as serving since its last good reading\n"
        + confirm(kitchen, id)
    }
    :move(id, stage) => {
      kitchen.move(id, stage)
      confirm(kitchen, id)
    }
  }
}

fn confirm(kitchen: Kitchen, id: BatchId) -> Text { "OK {queries.summary(kitchen, id)}" }
