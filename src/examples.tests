import test_tabs { css }
import server/scenarios
import ./main { play }
import ./symptoms
import ./workshop { foreman, mechanic }

test "only a foreman loads the examples, and only into an empty book" with scenarios, test_tabs {
  play(() => {
    (ann, fay) = (mechanic("ann"), foreman("fay"))
    expect not ann.open_tab("/").is_visible("Start with five common symptoms")
    expect ann.send(Server.examples.load()) fails e and e.kind is :forbidden

    tab = fay.open_tab("/")
    tab.click("Start with five common symptoms")
    expect tab.count(css(".symptoms > li")) == 5
    expect ann.send(Server.symptoms.list()).all(it => it.repairs == 0 and it.causes.size >= 3)
    expect fay.send(Server.examples.load()) fails e and e.message.contains("an empty book")
  })
}
