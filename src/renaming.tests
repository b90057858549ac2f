import calls { Edit }
import server/scenarios
import ./causes
import ./main { play }
import ./repair_log
import ./state { CauseDetails }
import ./workshop { add_smoke, mechanic, record }

with scenarios

test "a mechanic can't hand a cause's repairs to another fault" {
  play(() => {
    ann = mechanic("ann")
    smoke = add_smoke(ann)
    _ = record(ann, smoke.hose, "1")
    was = CauseDetails { title: "Split hose", minutes: 10 }
    _ = ann.post_call(Server.causes.update(smoke.hose, Edit.of(was, CauseDetails {
      ..was,
      title: "Stuck EGR",
    })))

    expect ann.send(Server.repair_log.one("1")).summary.cause == "Split hose"
  })
}
