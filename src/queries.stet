// The calls that examine records. Each works on one snapshot of the pack, which it can't change.
import ./findings
import ./names { Name }
import ./orders { Choice, Order }
import ./reply { Reply }
import ./state { State }

pub fn explain(state: State, record: Name, order: Choice, edit reply: Reply) {
  reply.explain(record, findings.inspect(state, Order(state.order(order)), record))
  reply.ok(state.revision)
}
