import calls { Edit }
import server/scenarios
import ./account
import ./main { play }
import ./repair_log
import ./workshop { add_smoke, mechanic, record }

with scenarios

test "a mechanic can't report under a colleague's name" {
  play(() => {
    (ann, bo) = (mechanic("ann"), mechanic("bo"))
    _ = bo.post_call(Server.account.rename(Edit.of("bo", "ann")))
    _ = record(bo, add_smoke(ann).hose, "1")
    expect ann.send(Server.repair_log.one("1")).summary.mechanics == "bo"
  })
}
