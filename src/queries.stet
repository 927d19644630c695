// Answers the requests that only read.
import ./kitchen { Kitchen }
import ./protocol { Query }
import ./units { BatchId }
import ./wording

// Returns the reply.
pub fn run(kitchen: Kitchen, query: Query) -> Text {
  match query {
    :show(id) => "OK {summary(kitchen, id)}"
    :help => "{protocol.help()}OK"
    :rules => "{wording.holding_rules(kitchen.holding_rules())}OK"
  }
}

pub fn summary(kitchen: Kitchen, id: BatchId) -> Text {
  wording.summary(id, kitchen.batch(id), kitchen.holding_rules(), kitchen.now)
}
