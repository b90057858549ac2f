import calls { Edit }
import random
import server/scenarios
import ./account { UserName, signed_in }
import ./main { play }
import ./people { invited }
import ./repair_log
import ./symptoms { respelled }
import ./workshop { add_smoke, mechanic, record }

with scenarios

test "a mechanic can't report under a colleague's name" {
  play(() => {
    (ann, bo) = (mechanic("ann"), mechanic("bo"))
    _ = bo.post_call(Server.account.rename(Edit.of("bo", "ann")))
    _ = record(bo, add_smoke(ann).hose, "1")
    expect ann.send(Server.repair_log.one("1")).summary.mechanics == "bo"
  })
}

fn respelled_name(name: Str, edit dice: random.Rng) -> UserName {
  UserName.of(respelled(name, edit dice)) else never
}

fn is_taken(refusal: calls.CallError) -> Bool {
  refusal.kind is :invalid and refusal.message == "Another account has that name."
}

test "nobody is given a name that reads like another's, but each may respell their own" (
  seed: u64,
) {
  play(() => {
    (admin, (ann, _), bo) = (signed_in("admin"), invited("ann"), mechanic("bo"))
    admin.send(Server.people.set_disabled(invited("cy").1, true))
    admin.send(Server.people.invite("Di Moss", "di@example.com", :mechanic))

    var dice = random.new(seed), own: UserName = "ann"
    for _ in 0..3 {
      own = ann.send(Server.account.rename(Edit.of(own, respelled_name("Ann Lee", edit dice))))
      admin.send(
        Server.people.invite(respelled_name("Di Moss", edit dice), "di@example.com", :mechanic)
      )
      for held in ["Ann Lee", "cy", "Di Moss", "Admin"] {
        name = respelled_name(held, edit dice)
        expect bo.send(Server.account.rename(Edit.of("bo", name))) fails e and is_taken(e)
        expect admin.send(Server.people.invite(name, "ed@example.com", :mechanic)) fails e
          and is_taken(e)
      }
    }

    expect admin.send(Server.people.list()).size == 5
  })
}
