// How far the checks have got, on a job's card and on a mechanic's own.
import test_tabs { css }
import server/scenarios { TestClient }
import ./checklists
import ./main { play }
import ./merges
import ./retiring
import ./workshop { add_cause, add_smoke, foreman, mechanic, merge_causes, open_job, rule_out }

with scenarios, test_tabs

// Gives what her first screen says on the job's card, and then on any "Carry on" card.
fn cards_of(user: TestClient) -> List<Text> {
  user.open_tab("/").texts(css(".open-job small.muted, .carry-on small"))
}

fn both(progress: Str) -> List<Text> { [progress, "{progress} · now"] }

test "a job's card and a private one agree, through merges, separations and retiring" {
  play(() => {
    (ann, fay) = (mechanic("ann"), foreman("fay"))
    smoke = add_smoke(ann)
    (pipe, id) = (add_cause(ann, smoke.id, "Boost pipe", 20), open_job(ann, smoke.id, "J-100"))
    for cause in [pipe, smoke.turbo] {
      rule_out(ann, id, cause)
      ann.send(Server.checklists.set_ruled_out(cause, true))
    }

    expect cards_of(ann) == both("2 of 4 ruled out · Next: Blocked filter")
    merge_causes(fay, pipe, smoke.filter)
    fay.send(Server.retiring.set_cause(smoke.turbo, true))
    expect cards_of(ann) == both("1 of 2 ruled out · Next: Split hose")
    fay.send(Server.retiring.set_cause(smoke.hose, true))
    expect cards_of(ann) == both("1 of 1 ruled out")
    fay.send(Server.merges.separate(pipe))
    expect cards_of(ann) == both("1 of 2 ruled out · Next: Blocked filter")
    fay.send(Server.retiring.set_cause(pipe, true))
    expect cards_of(ann) == ["0 of 1 ruled out · Next: Blocked filter"]
  })
}
