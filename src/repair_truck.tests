// Which truck a repair is put down to, when its reports differ.
import test_tabs { css }
import extra/data_table { Query }
import server/scenarios { TestClient }
import ../share/jobs { existing_job_code }
import ./main { play }
import ./merges
import ./repair_log
import ./workshop {
  add_smoke, comebacks_for, count_as, finish_job, foreman, history_of, marks_on, mechanic,
  is_desk_clear, merge_causes, open_job, record, strike_job, tally,
}

with scenarios, test_tabs

fn truck_in_log(user: TestClient, key: Str) -> Text? {
  user.send(Server.repair_log.page(Query {})).rows.first_where(it => it.job == key)?.truck
}

test "a repair goes to the truck of the report that the foreman counts, and back again" {
  play(() => {
    (ann, bo, fay) = (mechanic("ann"), mechanic("bo"), foreman("fay"))
    smoke = add_smoke(ann)
    _ = (record(bo, smoke.hose, "J-100", "Unit 99"), record(ann, smoke.turbo, "J-100", "Unit 12"))
    tab = fay.open_tab("/repairs/J-100")
    expect tab.texts(css("dd")) == ["Black smoke", "Split hose", "Unit 99"]
    expect tab.texts(css(".reports p"))
      == ["bo found: Split hose", "Truck: Unit 99", "ann found: Worn turbo", "Truck: Unit 12"]

    tab.click("Count it as Worn turbo")
    expect truck_in_log(ann, "J-100") == "Unit 12"
    wrong = open_job(ann, smoke.id, "J-101", "Unit 99")
    expect history_of(ann, wrong).is_empty() and marks_on(ann, wrong).is_empty()
    right = open_job(ann, smoke.id, "J-102", "Unit 12")
    expect history_of(ann, right) == ["J-100"] and marks_on(ann, right) == ["Worn turbo: J-100"]
    for id in [wrong, right] { finish_job(ann, id, smoke.filter) }
    expect comebacks_for(fay) == ["J-100, then J-102"]

    count_as(fay, "J-100", smoke.hose)
    expect truck_in_log(ann, "J-100") == "Unit 99" and comebacks_for(fay) == ["J-100, then J-101"]
  })
}

test "a report with no truck leaves the first that was given, unless it takes its job's" {
  play(() => {
    (ann, bo, fay) = (mechanic("ann"), mechanic("bo"), foreman("fay"))
    smoke = add_smoke(ann)
    _ = (record(bo, smoke.hose, "J-100", "Unit 12"), record(ann, smoke.turbo, "J-100"))
    count_as(fay, "J-100", smoke.turbo)
    expect truck_in_log(ann, "J-100") == "Unit 12"

    _ = open_job(ann, smoke.id, "J-200", "Unit 14")
    _ = (record(bo, smoke.hose, "J-200", "Unit 99"), record(ann, smoke.turbo, "J-200"))
    count_as(fay, "J-200", smoke.turbo)
    expect truck_in_log(ann, "J-200") == "Unit 14"
    merge_causes(fay, smoke.turbo, smoke.hose)
    expect truck_in_log(ann, "J-200") == "Unit 14"
    fay.send(Server.merges.separate(smoke.turbo))
    expect truck_in_log(ann, "J-200") == "Unit 14"
  })
}

test "a repair's page only shows its reports' trucks once they differ as trucks" {
  play(() => {
    ann = mechanic("ann")
    smoke = add_smoke(ann)
    _ = (record(ann, smoke.hose, "1", "Unit 12"), record(ann, smoke.hose, "1", "unit-12"))
    _ = record(ann, smoke.hose, "1", " ")
    expect ann.open_tab("/repairs/1").count(css(".reports p.muted")) == 0

    _ = record(ann, smoke.hose, "1", "Unit 14")
    expect ann.open_tab("/repairs/1").texts(css(".reports p.muted"))
      == ["Truck: Unit 12", "Truck: unit-12", "Truck: Unit 14"]
  })
}

test "a struck job keeps its number and its truck, though another truck's report agrees with it" {
  play(() => {
    (ann, bo, fay) = (mechanic("ann"), mechanic("bo"), foreman("fay"))
    smoke = add_smoke(ann)
    _ = record(bo, smoke.hose, "J-100", "Unit 99")
    strike_job(fay, "J-100")
    expect open_job(ann, smoke.id, "J-100", "Unit 12") fails e and e.code == existing_job_code
    expect record(ann, smoke.hose, "J-100", "Unit 12") is :still_struck
    expect tally(ann, smoke.id) == "Blocked filter 0, Split hose 0, Worn turbo 0"
    expect is_desk_clear(fay) and truck_in_log(ann, "J-100") == "Unit 99"
    expect ann.open_tab("/repairs/J-100").texts(css(".reports p"))
      == ["bo found: Split hose", "Truck: Unit 99", "ann found: Split hose", "Truck: Unit 12"]

    count_as(fay, "J-100", smoke.hose)
    expect tally(ann, smoke.id) == "Blocked filter 0, Split hose 1, Worn turbo 0"
    expect truck_in_log(ann, "J-100") == "Unit 99"
  })
}
