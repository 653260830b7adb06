// Runs the real main on a simulated machine, starting on 2027-03-01 at 09:00 UTC.
import server/scenarios { peer_address, run_command }
import ./main as program

// Plays a story in a folder that `init` has set up, with the settings that name the two servers.
pub fn with_studio(time_zone: Str = "UTC", story: fn()) {
  variables: [Str] = [
    "TZ={time_zone}",
    "CALENDAR_URL={peer_address("calendar")}",
    "CALENDAR_TOKEN=calendar-token",
    "MAIL_URL={peer_address("mail")}",
    "MAIL_TOKEN=mail-token",
  ]
  scenarios.run(program.main, autostart: false, settings: variables, () => {
    expect run_command("init").exit_code == 0
    story()
  })
}
