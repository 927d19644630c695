// Carries out the commands that change the kitchen.
import ./kitchen { Kitchen }
import ./protocol { Command }

// Returns the reply.
pub fn run(edit kitchen: Kitchen, command: Command) -> Text {
  match command {
    :open(dish, portions) => {
      id = kitchen.open(dish, portions)
      "OK batch {Int(id)}, {dish}, {portions.with_noun("portion", "portions")}"
    }
  }
}
