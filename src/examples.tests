import test_tabs { css, open_tab }
import server/scenarios
import ./forms { record_by_form, sign_in_by_form }
import ./main { play }
import ./symptoms
import ./workshop { foreman, mechanic }

test "only a foreman loads the examples, and only into an empty book" with scenarios, test_tabs {
  play(() => {
    (ann, fay) = (mechanic("ann"), foreman("fay"))
    expect not ann.open_tab("/").is_visible("Start with five common symptoms")
    expect ann.send(Server.examples.load()) fails e and e.kind is :forbidden

    tab = fay.open_tab("/")
    tab.click("Start with five common symptoms")
    expect tab.count(css(".symptoms > li")) == 5
    expect ann.send(Server.symptoms.list()).all(it => it.repairs == 0 and it.causes.size >= 3)
    expect fay.send(Server.examples.load()) fails e and e.message.contains("an empty book")
  })
}

test "the example in README.md goes as it says" with scenarios, test_tabs {
  play(() => {
    tab = open_tab("/")
    sign_in_by_form(tab, "admin", "a-password")
    tab.click("Start with five common symptoms")
    tab.click("Low power and black smoke")
    expect tab.texts(css(".cause h2, .minutes"))[..4]
      == ["Blocked air filter", "5 min", "Split boost hose", "10 min"]

    record_by_form(tab, "Split boost hose", "J-1")
    expect tab.texts(css(".cause h2, .score"))[..4]
      == ["Blocked air filter", "Score 0.20", "Split boost hose", "Score 0.20"]

    record_by_form(tab, "Split boost hose", "J-2")
    expect tab.texts(css(".cause h2, .score"))[..4]
      == ["Split boost hose", "Score 0.30", "Blocked air filter", "Score 0.20"]
  })
}
