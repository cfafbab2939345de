// Events and views when memory is short. The scripts in test/ fill a real broker.
import runtime
import server/scenarios
import ../main { with_broker }
import ./client { one_cell, publish, receive, send, sign_in, update_to }

with scenarios

test "each close makes room for another request when memory is short" {
  with_broker(() => {
    _ = publish("open a 1 1\nopen b 1 1\n")
    runtime.simulate_memory_shortage(true)
    expect publish("open c 900 900\nclose a\nopen c 900 900\nopen d 1 1\n")
      == "error full\nok\nok\nerror full\n"
  })
}

test "a view that there's no memory for is refused, after any other reason, and the last stays live" {
  with_broker(() => {
    _ = publish("open a 1 1\nopen b 1 1\n")
    _ = send("ann", one_cell)
    runtime.simulate_memory_shortage(true)
    expect send("ann", "view 2 0 0 0 0 4096\nview 3 0 0 8 8 4097\nview 4 0 0 8 8 4096\n")
      == "refused 2 bad-view\nrefused 3 bad-limit\nrefused 4 full\n"

    // The dispatch system can still sign in, and close requests.
    _ = sign_in("second")
    expect send("second", "close a\n") == "ok\n"
    expect receive("ann") == update_to(1)
  })
}

type AnyLimit = Int where 1 <= it <= 4096
type Requests = List<(Bool, AnyLimit)> where it.size <= 12

test "a view is only refused as full if memory is short, and it raises the limit past 64" (
  requests: Requests,
) {
  with_broker(() => {
    var held = 0
    for id, (is_short, limit) in requests + [(true, 64), (true, 65)] {
      runtime.simulate_memory_shortage(is_short)
      reply = send("ann", "view {id} {id} 0 16 16 {limit}\n")
      if is_short and limit > max(held, 64) {
        expect reply == "refused {id} full\n"
      } else {
        expect reply.starts_with("confirmed {id}\n")
        held = limit
      }
    }
  })
}
