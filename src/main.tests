// These tests run the real main on a simulated machine, starting on 2027-03-01 at 09:00 UTC.
import server/scenarios { CommandResult, run_command, write_file }

with scenarios

test "status reads the sheets, and names one that's missing" {
  scenarios.run(main, autostart: false, () => {
    write_file(
      "inquiries.csv",
      "id,received,couple,email,date,status\nann,2027-02-01 09:30,Ann,ann@example.com,2027-06-12,\n",
    )
    write_file("deposits.csv", "id\n")
    expect run_command("status")
      == CommandResult { exit_code: 2, stderr: "holds: travel.csv: no such file or folder\n" }

    write_file("travel.csv", "id,days_before,days_after\n")
    expect run_command("status")
      == CommandResult { stdout: "Sat 2027-06-12  first hold  Ann (ann)\n" }
  })
}
