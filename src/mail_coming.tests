import keys
import server/scenarios { checkpoint, move_clock }
import ./helpers {
  admin, mail_at_six, mails_to, new_crew, new_leak, new_segment, north_with_work, test_keys,
  with_server_in_october,
}

with scenarios
with Keys, keys.KeyChecks = test_keys()

test "after the overdue leaks, the mail counts each crew's work and lists the coming repairs" {
  with_server_in_october(() => {
    _ = north_with_work()
    since = checkpoint()
    expect mail_at_six("North") == [
      "Your crews have 1 overdue leak on 2026-10-01.",
      "",
      "North: 1 of grade 1",
      "",
      "Worst first:",
      "Leak 4, grade 1, due 2026-09-30: Ash, No. 4 (North)",
      "",
      "Work that's late, or coming through 2026-10-15:",
      "North: 0 late rechecks, 0 late surveys; coming: 1 repair, 2 rechecks, 2 surveys",
      "",
      "Coming repairs, soonest first:",
      "Leak 2, grade 2, due 2026-10-15: Ash, No. 2 (North)",
    ]
    expect mails_to(since, "North")[0].header("subject") == "1 overdue leak on 2026-10-01"
  })
}

test "each of a supervisor's crews is counted, and no other, even if nothing is overdue" {
  with_server_in_october(() => {
    (north, idle, south) = (new_crew("North"), new_crew("idle"), new_crew("South"))
    _ = admin().patch("/crews/{idle.id}", "\{\"supervisor_id\":{north.supervisor.id}}")
    _ = new_leak(north, new_segment(north, "Elm"), 3, "2025-09-30")
    _ = new_leak(south, new_segment(south, "Oak"), 1, "2026-10-01")
    expect mail_at_six("North") == [
      "Your crews have no overdue leaks on 2026-10-01.",
      "",
      "Work that's late, or coming through 2026-10-15:",
      "idle: 0 late rechecks, 0 late surveys; coming: 0 repairs, 0 rechecks, 0 surveys",
      "North: 1 late recheck, 1 late survey; coming: 0 repairs, 0 rechecks, 0 surveys",
    ]
  })
}

test "the mail lists the first 20 coming repairs of all its crews, and counts the rest" {
  with_server_in_october(() => {
    (north, east) = (new_crew("North"), new_crew("East"))
    _ = admin().patch("/crews/{east.id}", "\{\"supervisor_id\":{north.supervisor.id}}")
    (elm, ash) = (new_segment(north, "Elm"), new_segment(east, "Ash"))
    for _ in 0..18 { _ = new_leak(north, elm, 2, "2025-10-02") }
    today = [new_leak(north, elm, 2, "2025-10-01"), new_leak(east, ash, 1, "2026-10-01")]
    more = each(0, 3)
    for _ in 0..more { _ = new_leak(east, ash, 2, "2025-10-15") }
    _ = new_leak(east, ash, 2, "2025-10-16")

    lines = mail_at_six("North")
    listed = lines.filter_map(line => line.strip_prefix("Leak ")?.cut(',').0.to_int())
    expect listed == today.reversed() + List.filled_by(18, i => i + 1)
    expect lines.filter(line => line.starts_with("The plan")).join("")
      == if more == 0 { "" } else { "The plan has 3 more." }
  })
}
