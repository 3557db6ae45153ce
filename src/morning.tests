import json
import keys
import time
import server/scenarios {
  Behavior, set_peer_behavior, becomes_true, checkpoint, consistently, kill, move_clock, set_peer,
  start, wait,
}
import server/test_db
import ./helpers {
  add_person, admin, gets_mail, mails_to, new_crew, new_leak, new_segment, overdue_lines_of_mail,
  set_usual_grades, test_keys, until_six, with_server,
}

with scenarios
with Keys, keys.KeyChecks = test_keys()

test "at six each morning, each supervisor is mailed their own crews' overdue leaks" {
  with_server(() => {
    set_usual_grades()
    (north, east, south) = (new_crew("north"), new_crew("east"), new_crew("south"))
    _ = admin().patch("/crews/{east.id}", "\{\"supervisor_id\":{north.supervisor.id}}")
    (elm, ash) = (new_segment(north, "Elm St"), new_segment(east, "Ash St"))
    _ = new_leak(north, elm, 2, "2027-01-10")
    _ = new_leak(east, ash, 1, "2027-02-28", at: "No. 9")
    repaired = new_leak(north, elm, 1, "2027-02-01")
    _ = north.surveyor.client.post("/leaks/{repaired}/repair", `{}`)
    _ = new_leak(south, new_segment(south, "Oak St"), 1, "2027-03-01")

    since = checkpoint()
    move_clock(until_six - 2m)
    expect consistently(20s, () => since.outgoing_calls("MAIL").is_empty())
    move_clock(2m)
    expect overdue_lines_of_mail(since, "north") == [
      "Your crews have 2 overdue leaks on 2027-03-01.",
      "",
      "east: 1 of grade 1",
      "north: 1 of grade 2",
      "",
      "Worst first:",
      "Leak 2, grade 1, due 2027-02-28: Ash St, No. 9 (east)",
      "Leak 1, grade 2, due 2027-02-09: Elm St, No. 5 (north)",
    ]
    expect overdue_lines_of_mail(since, "south")
      == ["Your crews have no overdue leaks on 2027-03-01."]
    expect consistently(20s, () => since.outgoing_calls("MAIL").size == 2)

    move_clock(24h)
    expect gets_mail(since, "south", 2)
    expect mails_to(since, "south")[1].header("subject") == "1 overdue leak on 2027-03-02"
  })
}

test "a long summary lists the worst and counts the rest" {
  with_server(() => {
    set_usual_grades()
    north = new_crew("north")
    elm = new_segment(north, "Elm St")
    for i in 0..23 {
      _ = new_leak(north, elm, if i == 22 { 1 } else { 2 }, "2027-01-10")
    }

    since = checkpoint()
    move_clock(until_six)
    lines = overdue_lines_of_mail(since, "north")
    listed = lines.filter(line => line.starts_with("Leak "))
    expect listed.size == 20 and listed[0].starts_with("Leak 23, grade 1")
    expect lines.has("north: 22 of grade 2") and lines.has("The overdue report has 3 more.")
  })
}

test "a summary that's read in several batches counts each overdue leak once" {
  with_server(() => {
    set_usual_grades()
    north = new_crew("north")
    path = "/segments/{new_segment(north, "Elm St")}/surveys"

    // Of these, only those of grade 1 are overdue. Those of grade 2 are due today.
    findings = List.filled_by(2000, i => "\{\"grade\":{1 + i % 2},\"location\":\"x\"}").join(",")
    expect admin().post(path, "\{\"surveyed_on\":\"2027-01-30\",\"leaks\":[{findings}]}").status()
      == 201

    since = checkpoint()
    move_clock(until_six)
    lines = overdue_lines_of_mail(since, "north")
    expect lines[..4]
      == ["Your crews have 1,000 overdue leaks on 2027-03-01.", "", "north: 1000 of grade 1", ""]
    expect lines.last() == "The overdue report has 980 more."
  })
}

test "a run that's missed while the server is off is made when it starts" {
  with_server(() => {
    _ = new_crew("north")
    since = checkpoint()
    kill()
    wait(until_six + 50h)
    start([])
    expect overdue_lines_of_mail(since, "north")
      == ["Your crews have no overdue leaks on 2027-03-03."]
    expect consistently(20s, () => since.outgoing_calls("MAIL").size == 1)
  })
}

test "after the relay has been down for a day, there's one mail, and none for an old supervisor" {
  with_server(() => {
    (_, south) = (new_crew("north"), new_crew("south"))
    since = checkpoint()
    set_peer("smtp", :down)
    move_clock(until_six)
    wait(30s)
    _ = admin()
      .patch("/crews/{south.id}", "\{\"supervisor_id\":{add_person("sam", "supervisor").id}}")
    move_clock(24h)
    wait(30s)

    set_peer("smtp", :ok)
    expect gets_mail(since, "north") and gets_mail(since, "sam")
    expect becomes_true(15m, () => test_db.rows("select id from st_jobs").is_empty())
    expect since.outgoing_calls("MAIL").size == 2
  })
}

// The relay answers this code for one supervisor's address, and takes everyone else's mail.
fn refuse_mail_to(name: Str, code: Int) {
  set_peer_behavior("smtp", Behavior { response: :status(code), path: "{name}@gas.example" })
}

// That's more supervisors than are mailed at once.
fn twelve_crews() -> List<Text> {
  names = List.filled_by(12, i => "crew{i}")
  for name in names { _ = new_crew(name) }
  names
}

fn each_gets_mail_promptly(since: scenarios.Checkpoint, names: [Text], count: Int) -> Bool {
  becomes_true(30s, () => names.all(name => mails_to(since, name).size == count))
}

test "a mail that the relay refuses for good is logged, and holds up nobody else's" {
  with_server(() => {
    (names, since) = (twelve_crews(), checkpoint())
    refused_count = each(1, 9)
    (refused, others) = (names[..refused_count], names[refused_count..])
    for name in refused { refuse_mail_to(name, 550) }
    move_clock(until_six)
    expect each_gets_mail_promptly(since, others, 1)

    wait(5m)
    expect since.outgoing_calls("MAIL").size == others.size
    expect since.outgoing_calls("RCPT").size == refused.size

    // The log has a line for each of the first few, and then their number.
    expect since.was_logged("the mail was refused (550")
    expect refused.size == 1 or since.was_logged("has given up on {refused.size} jobs")
    expect test_db.rows("select id from st_jobs where status = 'given_up'").size == refused.size

    // The next morning's is tried all the same.
    for name in refused {
      set_peer_behavior("smtp", Behavior { path: "{name}@gas.example" }, optional: true)
    }

    move_clock(24h)
    expect each_gets_mail_promptly(since, others, 2) and each_gets_mail_promptly(since, refused, 1)
  })
}

test "a mail that the relay puts off is tried again, and holds up nobody else's" {
  with_server(() => {
    (names, since) = (twelve_crews(), checkpoint())
    busy_count = each(1, 9)
    (busy, others) = (names[..busy_count], names[busy_count..])
    for name in busy { refuse_mail_to(name, 450) }
    move_clock(until_six)
    expect each_gets_mail_promptly(since, others, 1)

    // Those failures mustn't slow the next morning's run either.
    wait(5m)
    move_clock(24h)
    expect each_gets_mail_promptly(since, others, 2)

    for name in busy {
      set_peer_behavior("smtp", Behavior { path: "{name}@gas.example" }, optional: true)
    }

    expect busy.all(name => gets_mail(since, name))
  })
}

fn move_clock_to(moment: Str) {
  move_clock((time.parse(moment) else panic("that's a time")) - Moment.from_ms(checkpoint().at))
  wait(15s)  // A run is made within ten seconds.
}

fn subjects(since: scenarios.Checkpoint) -> List<Text> {
  mails_to(since, "north").map(mail => mail.header("subject"))
}

// Chicago's clocks go forward on March 14 and back on November 7, each time at 02:00.
test "when the clocks change, there's one run each day, at six by the new time" {
  with_server(() => {
    _ = new_crew("north")
    (eve, day, next, six_before, six_after) = each(
      ("2027-03-13", "2027-03-14", "2027-03-15", 12, 11),
      ("2027-11-06", "2027-11-07", "2027-11-08", 11, 12),
    )

    move_clock_to("{eve}T{six_before - 1}:58:00Z")
    since = checkpoint()
    var expected = List<Text>()
    for (date, six) in [(eve, six_before), (day, six_after), (next, six_after)] {
      // It stops each hour from before the change until after 06:00 by either time.
      for hour in 6..=13 {
        if date == eve and hour < six { continue }
        move_clock_to("{date}T{(hour - 1).zero_pad(2)}:59:00Z")
        expect subjects(since) == expected

        move_clock_to("{date}T{hour.zero_pad(2)}:00:00Z")
        if hour == six { expected.push("0 overdue leaks on {date}") }
        expect subjects(since) == expected
      }
    }
  })
}

test "neither a restart nor a clock that's set back repeats the morning's run" {
  with_server(() => {
    _ = new_crew("north")
    since = checkpoint()
    move_clock_to("2027-03-01T12:00:00Z")
    kill()
    start([])
    move_clock_to("2027-03-01T11:30:00Z")
    move_clock_to("2027-03-01T12:01:00Z")
    move_clock_to("2027-03-02T12:00:00Z")
    expect subjects(since) == ["0 overdue leaks on 2027-03-01", "0 overdue leaks on 2027-03-02"]
  })
}

test "no name or place that can be entered stops a mail" {
  with_server(() => {
    set_usual_grades()
    north = new_crew("north")
    name = each(`Sue "S" <x@y>, \ =?utf-8?q?a?=`, "𝒮".repeat(100))
    renamed = json.object().put("name", name).finish()
    expect admin().patch("/accounts/{north.supervisor.id}", renamed).status() == 200
    place = ".{"𝒮".repeat(499)}"
    _ = new_leak(north, new_segment(north, name), 1, "2027-02-28", at: place)

    since = checkpoint()
    move_clock(until_six)
    expect overdue_lines_of_mail(since, "north").last()
      == "Leak 1, grade 1, due 2027-02-28: {name}, {place} (north)"
  })
}

test "whatever fails during the morning run, the supervisor gets a mail" {
  set_time_limit(5m)
  with_server(() => {
    _ = new_crew("north")
    since = checkpoint()
    simulate(() => {
      move_clock(until_six)
      wait(12s)
    })

    expect becomes_true(30m, () => not mails_to(since, "north").is_empty())
  })
}
