import test_tabs { css }
import server/scenarios { becomes_true, wait }
import ./main { play }
import ./workshop { add_smoke, foreman, mechanic, record }

with scenarios

test "a disagreement waits on the desk until the foreman has decided" with test_tabs {
  play(() => {
    (ann, bo, fay) = (mechanic("ann"), mechanic("bo"), foreman("fay"))
    (smoke, tab) = (add_smoke(ann), fay.open_tab("/desk"))
    _ = (record(ann, smoke.hose, "1"), record(bo, smoke.hose, "1"), record(ann, smoke.hose, "2"))
    wait(1s)
    expect tab.is_visible("Nothing is waiting for you.") and tab.count(css(".waiting-count")) == 0

    _ = record(bo, smoke.turbo, "2")
    expect becomes_true(2s, () => tab.texts(css(".waiting-count")) == ["1"])
    expect tab.texts(css(".dispute small")) == ["Reported by ann, bo. It's down as “Split hose”."]
    wait(1s)
    tab.click("Decide job 2")
    tab.click("Count it as Split hose")
    tab.visit("/desk")
    expect tab.is_visible("Nothing is waiting for you.")
  })
}

test "a mechanic has no desk" with test_tabs {
  play(() => {
    tab = mechanic("ann").open_tab("/desk")
    expect tab.is_visible("You don't have permission to do that.") and not tab.is_visible("Desk")
  })
}
