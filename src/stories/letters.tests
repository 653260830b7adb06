// How letters are sent, tried again, and stopped once they're untrue.
import server/scenarios {
  CommandResult, PeerResponse, Peers, checkpoint, move_clock, remove_file, run_command, set_peer,
  wait, write_file,
}
import ../machine { with_studio }
import ../services { Services }
import ./photographer {
  add_row, booked, contents, first_hold, inbox, inquire, pay, run_ok, run_slowly, second_hold,
  set_status, unavailable,
}

with scenarios
with Peers = Services {}

test "each couple gets one letter, from the photographer's template" {
  with_studio(() => {
    write_file("letters/first_hold.txt", "Subject: Yes, \{couple\}\n\nI'm free on \{date\}.")
    for id in ["ann", "bea"] { inquire(id) }
    expect run_command("run") == CommandResult {
      stdout: """
        Sent the first_hold letter to ann.
        Sent the second_hold letter to bea.
        Sat 2027-06-12  first hold   ANN (ann)
                        second hold  BEA (bea)  behind ann

        """,
    }

    run_ok()
    expect inbox("ann") == ["Yes, ANN"] and inbox("bea") == [second_hold]
    expect Peers.sent[0].text == "I'm free on Saturday 12 June 2027.\n"
  })
}

test "a letter that's refused holds up nobody else, and goes once the address is mended" {
  with_studio(() => {
    for id in ["ann", "bea"] { inquire(id) }
    rows = contents("inquiries.csv")
    write_file("inquiries.csv", rows.replace("ann@example.com", "ann@example.invalid"))
    refused = run_command("run")
    expect refused.exit_code == 1
    expect refused.stderr.contains("Trouble with the first_hold letter to ann")
    expect inbox("bea") == [second_hold]

    write_file("inquiries.csv", rows)
    run_ok()
    expect inbox("ann") == [first_hold]
  })
}

test "a letter that went out without a reply isn't sent again" {
  with_studio(() => {
    inquire("ann")
    set_peer("mail", each(PeerResponse.late(20s), :slow(20s)))
    expect run_command("run").stderr.contains("The first_hold letter to ann isn't confirmed")

    set_peer("mail", :ok)
    _ = run_command("run")  // The letter may still be on its way.
    wait(2h)
    run_ok()
    expect inbox("ann") == [first_hold]
  })
}

test "a letter that was lost is sent again after an hour, if the server says that it's unsent" {
  with_studio(() => {
    inquire("ann")
    set_peer("mail", :status(500))
    expect run_command("run").exit_code == 1

    since = checkpoint()
    set_peer("mail", :ok)
    move_clock(59m)
    expect run_command("run").exit_code == 1
    move_clock(2m)
    set_peer("mail", :status(404))
    expect run_command("run").stderr.contains("Can't ask about the first_hold letter to ann")
    expect since.outgoing_calls("POST").is_empty()

    set_peer("mail", :ok)
    run_ok()
    expect inbox("ann") == [first_hold]
  })
}

test "a deposit that's entered during a run stops the letters that it makes untrue" {
  with_studio(() => {
    for id in ["ann", "bea"] { inquire(id) }
    run_slowly(() => pay("ann"))
    expect inbox("ann") == [first_hold, booked] and inbox("bea") == [unavailable]
  })
}

test "a withdrawal or travel that's entered during a run stops an offer" {
  with_studio(() => {
    inquire("ann")
    inquire("bea", "2027-06-13")
    is_withdrawal = each(true, false)
    run_slowly(() => if is_withdrawal {
      set_status("bea", "withdrawn")
    } else {
      add_row("travel.csv", "ann,0,1")
    })

    expect inbox("bea").join("")
      == if is_withdrawal { "" } else { "You have second hold on Sunday 13 June 2027" }
  })
}

test "a day off that's entered during a run stops an offer, with or without its template" {
  with_studio(() => {
    inquire("ann", "2027-06-19")
    inquire("bea")
    remove_file("letters/day_off.txt")
    has_template = each(true, false)
    run_slowly(exit_code: if has_template { 0 } else { 2 }, () => {
      add_row("days_off.csv", "2027-06-12,,,Rome")
      if has_template {
        write_file("letters/day_off.txt", "Subject: Sorry\n\nI'm not free.")
      }
    })

    expect inbox("bea").join(", ") == if has_template { "Sorry" } else { "" }
  })
}
