import tasks
import server/scenarios
import ./main { play }
import ./merges
import ./open_jobs
import ./workshop {
  add_no_start, add_smoke, board, foreman, mechanic, merge_causes, open_job, record, rule_in,
  rule_out, ticks_on,
}
import ./repairs

with scenarios

test "ticks follow a merge, and after a separation each is with the cause that it was made on" {
  play(() => {
    (ann, bo, fay) = (mechanic("ann"), mechanic("bo"), foreman("fay"))
    smoke = add_smoke(ann)
    (first, second) = (open_job(ann, smoke.id, "J-100"), open_job(ann, smoke.id, "J-101"))
    rule_out(ann, first, smoke.filter)
    rule_out(bo, first, smoke.hose)
    rule_out(ann, second, smoke.hose)
    merge_causes(fay, smoke.hose, smoke.filter)
    expect board(ann) == ["J-100: 1 of 2, Worn turbo", "J-101: 1 of 2, Worn turbo"]

    rule_in(ann, first, smoke.filter)
    rule_out(bo, second, smoke.filter)
    expect board(ann) == ["J-100: 1 of 2, Worn turbo", "J-101: 1 of 2, Worn turbo"]
    expect ticks_on(ann, first) == ["bo: Split hose"]

    fay.send(Server.merges.separate(smoke.hose))
    expect board(ann) == ["J-100: 1 of 3, Blocked filter", "J-101: 1 of 3, Blocked filter"]
    expect ticks_on(ann, first) == ["bo: Split hose"]
    expect ticks_on(ann, second) == ["ann: Split hose"]
  })
}

test "a job takes no tick on another symptom's cause" {
  play(() => {
    ann = mechanic("ann")
    (id, (_, battery)) = (open_job(ann, add_smoke(ann).id, "J-100"), add_no_start(ann))
    expect rule_out(ann, id, battery) fails e and e.kind is :invalid
    expect rule_out(ann, "nothing", battery) fails e and e.kind is :not_found
  })
}

test "three mechanics tick one cause at the same moment, and there's one tick" {
  play(() => {
    crew = ["ann", "bo", "cy"].map(name => mechanic(name))
    smoke = add_smoke(crew[0])
    id = open_job(crew[0], smoke.id, "J-100")
    simulate(only: [], () => {
      _ = tasks.map_index(3, i => rule_out(crew[i], id, smoke.hose))
      expect ticks_on(crew[0], id).size == 1
    })
  })
}

test "a tick and a note that race a report are each kept just if they were accepted" {
  play(() => {
    crew = ["ann", "bo", "cy"].map(name => mechanic(name))
    smoke = add_smoke(crew[0])
    id = open_job(crew[0], smoke.id, "J-100")
    simulate(only: [], () => {
      replies = tasks.map_index(3, i => match i {
        0 => crew[0].post_call(Server.job_work.set_ruled_out(id, smoke.filter, true))
        1 => crew[1].post_call(Server.job_work.add_note(id, "Hose on order"))
        else => crew[2].post_call(Server.repairs.record(smoke.hose, "J-100", "", ""))
      })

      work = crew[0].send(Server.open_jobs.one(id)).work
      for i, kept in [work.ticks.size, work.notes.size] {
        expect kept == if replies[i].status() < 300 { 1 } else { 0 }
        expect replies[i].contains("is finished") == (kept == 0)
      }

      expect board(crew[0]).is_empty()
    })
  })
}
