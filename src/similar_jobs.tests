import server/scenarios
import ../share/jobs { JobNumber }
import ./main { play }
import ./repairs
import ./workshop { add_smoke, mechanic, record, tally }

with scenarios

test "one job isn't counted again, unasked, because its number was written another way" {
  play(() => {
    ann = mechanic("ann")
    smoke = add_smoke(ann)
    _ = (record(ann, smoke.hose, "J-4471"), record(ann, smoke.hose, "24-0451"))
    others: List<JobNumber> = ["4471", "Job 4471", "No. 4471", "24 0451"]
    for number in others {
      _ = ann.post_call(Server.repairs.record(smoke.hose, number, "", ""))
    }

    expect tally(ann, smoke.id) == "Split hose 2, Blocked filter 0, Worn turbo 0"
  })
}
