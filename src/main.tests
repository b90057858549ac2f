// Scenes run the real main on a simulated network, disk and clock.
import test_tabs
import server/scenarios
import ./account { joined }  // so that stet eval has it
import ./workshop { add_smoke, foreman, record }

// Starts the server and runs a scene. Put any settings that the server needs here, as in "LIMIT=5".
pub fn play(scene: fn()) {
  settings: [Str] = [
    "ADMIN_EMAIL=admin@example.com",
    "ADMIN_PASSWORD=a-password",
    "SMTP={scenarios.mail_relay_address("smtp")}",
    "MAIL_FROM=app@example.com",
    "SITE_URL=https://app.example",
  ]

  scenarios.run(main, settings: settings, scene)
}

test "a foreman who presses things at random never breaks the page" with scenarios, test_tabs {
  set_time_limit(10m)
  play(() => {
    fay = foreman("fay")
    smoke = add_smoke(fay)
    _ = (record(fay, smoke.hose, "1"), record(fay, smoke.turbo, "1"))
    fay.open_tab(each("/symptoms/{smoke.id}", "/repairs/1")).run_random_steps(60)
  })
}
