// Answers the requests that only read.
import ./kitchen { Kitchen }
import ./protocol { Query }
import ./wording

// Returns the reply.
pub fn run(kitchen: Kitchen, query: Query) -> Text {
  match query {
    :help => "{protocol.help()}OK"
    :rules => "{wording.holding_rules(kitchen.holding_rules())}OK"
  }
}
