// Helpers for the scenes, which fill in a form on the page and send it.
import test_tabs { BrowserTab }
import server/scenarios { wait }

pub fn sign_in_by_form(tab: BrowserTab, name: Str, password: Str) {
  tab.type("Email", "{name}@example.com")
  tab.type("Password", password)
  tab.click("Sign in")
}

pub fn record_by_form(tab: BrowserTab, cause: Str, number: Str) {
  tab.click("This was it: {cause}")
  tab.type("Job number", number)
  tab.click("Record repair")
  wait(1s)
}

pub fn open_by_form(tab: BrowserTab, number: Str, truck: Str = "Unit 12") {
  tab.click("Open a job")
  tab.type("Job number", number)
  tab.type("Truck", truck)
  tab.click("Open the job")
  wait(1s)
}

pub fn correct_by_form(tab: BrowserTab, field: Str, text: Str) {
  tab.click("Correct this job")
  tab.type(field, text)
  tab.click("Save")
  wait(1s)
}
