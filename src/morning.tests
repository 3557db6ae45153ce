import keys
import server/scenarios {
  becomes_true, checkpoint, consistently, kill, move_clock, set_peer, start, wait,
}
import server/test_db
import ./helpers {
  add_person, admin, gets_mail, lines_of_mail, mails_to, new_crew, new_leak, new_segment,
  set_usual_grades, test_keys, until_six, with_server,
}

with scenarios
with Keys, keys.KeyChecks = test_keys()

test "at six each morning, each supervisor is mailed their own crews' overdue leaks" {
  with_server(() => {
    set_usual_grades()
    (north, east, south) = (new_crew("north"), new_crew("east"), new_crew("south"))
    _ = admin().patch("/crews/{east.id}", "\{\"supervisor_id\":{north.supervisor.id}}")
    (elm, ash) = (new_segment(north, "Elm St"), new_segment(east, "Ash St"))
    _ = new_leak(north, elm, 2, "2027-01-10")
    _ = new_leak(east, ash, 1, "2027-02-28", at: "No. 9")
    repaired = new_leak(north, elm, 1, "2027-02-01")
    _ = north.surveyor.client.post("/leaks/{repaired}/repair", `{}`)
    _ = new_leak(south, new_segment(south, "Oak St"), 1, "2027-03-01")

    since = checkpoint()
    move_clock(until_six - 2m)
    expect consistently(20s, () => since.outgoing_calls("MAIL").is_empty())
    move_clock(2m)
    expect lines_of_mail(since, "north") == [
      "Your crews have 2 overdue leaks on 2027-03-01.",
      "",
      "east: 1 of grade 1",
      "north: 1 of grade 2",
      "",
      "Worst first:",
      "Leak 2, grade 1, due 2027-02-28: Ash St, No. 9 (east)",
      "Leak 1, grade 2, due 2027-02-09: Elm St, No. 5 (north)",
    ]
    expect lines_of_mail(since, "south") == ["Your crews have no overdue leaks on 2027-03-01."]
    expect consistently(20s, () => since.outgoing_calls("MAIL").size == 2)

    move_clock(24h)
    expect gets_mail(since, "south", 2)
    expect mails_to(since, "south")[1].header("subject") == "1 overdue leak on 2027-03-02"
  })
}

test "a long summary lists the worst and counts the rest" {
  with_server(() => {
    set_usual_grades()
    north = new_crew("north")
    elm = new_segment(north, "Elm St")
    for i in 0..23 {
      _ = new_leak(north, elm, if i == 22 { 1 } else { 2 }, "2027-01-10")
    }

    since = checkpoint()
    move_clock(until_six)
    lines = lines_of_mail(since, "north")
    listed = lines.filter(line => line.starts_with("Leak "))
    expect listed.size == 20 and listed[0].starts_with("Leak 23, grade 1")
    expect lines.has("north: 22 of grade 2") and lines.has("The overdue report has 3 more.")
  })
}

test "a summary that's read in several batches counts each overdue leak once" {
  with_server(() => {
    set_usual_grades()
    north = new_crew("north")
    path = "/segments/{new_segment(north, "Elm St")}/surveys"

    // Of these, only those of grade 1 are overdue. Those of grade 2 are due today.
    findings = List.filled_by(2000, i => "\{\"grade\":{1 + i % 2},\"location\":\"x\"}").join(",")
    expect admin().post(path, "\{\"surveyed_on\":\"2027-01-30\",\"leaks\":[{findings}]}").status()
      == 201

    since = checkpoint()
    move_clock(until_six)
    lines = lines_of_mail(since, "north")
    expect lines[..4]
      == ["Your crews have 1,000 overdue leaks on 2027-03-01.", "", "north: 1000 of grade 1", ""]
    expect lines.last() == "The overdue report has 980 more."
  })
}

test "a run that's missed while the server is off is made when it starts" {
  with_server(() => {
    _ = new_crew("north")
    since = checkpoint()
    kill()
    wait(until_six + 50h)
    start([])
    expect lines_of_mail(since, "north") == ["Your crews have no overdue leaks on 2027-03-03."]
    expect consistently(20s, () => since.outgoing_calls("MAIL").size == 1)
  })
}

test "after the relay has been down for a day, there's one mail, and none for an old supervisor" {
  with_server(() => {
    (_, south) = (new_crew("north"), new_crew("south"))
    since = checkpoint()
    set_peer("smtp", :down)
    move_clock(until_six)
    wait(30s)
    _ = admin()
      .patch("/crews/{south.id}", "\{\"supervisor_id\":{add_person("sam", "supervisor").id}}")
    move_clock(24h)
    wait(30s)

    set_peer("smtp", :ok)
    expect gets_mail(since, "north") and gets_mail(since, "sam")
    expect becomes_true(15m, () => test_db.rows("select id from st_jobs").is_empty())
    expect since.outgoing_calls("MAIL").size == 2
  })
}

test "whatever fails during the morning run, the supervisor gets a mail" {
  set_time_limit(5m)
  with_server(() => {
    _ = new_crew("north")
    since = checkpoint()
    simulate(() => {
      move_clock(until_six)
      wait(12s)
    })

    expect becomes_true(30m, () => not mails_to(since, "north").is_empty())
  })
}
