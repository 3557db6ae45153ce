import keys
import server/scenarios { move_clock }
import ./helpers {
  admin, new_crew, new_leak, new_segment, reported_ids, set_usual_grades, test_keys, with_server,
}

with scenarios
with Keys, keys.KeyChecks = test_keys()

test "a leak is in the report from the local midnight after its deadline until it's repaired" {
  with_server(() => {
    set_usual_grades()
    north = new_crew("north")
    id = new_leak(north, new_segment(north, "Elm St"), 1, "2027-03-01")

    move_clock(20h + 58m)  // It's 23:58 in Chicago.
    expect reported_ids().is_empty()
    move_clock(2m)
    expect reported_ids() == [id]

    _ = north.surveyor.client.post("/leaks/{id}/regrade", `{"grade":3}`)
    _ = north.surveyor.client.post("/leaks/{id}/regrade", `{"grade":2}`)
    expect reported_ids() == [id]
    _ = north.surveyor.client.post("/leaks/{id}/repair", `{}`)
    expect reported_ids().is_empty()
  })
}

test "leaks that are due today are read, but aren't reported, however many there are" {
  with_server(() => {
    set_usual_grades()
    north = new_crew("north")
    elm = new_segment(north, "Elm St")
    findings = List.filled(2000, `{"grade":1,"location":"x"}`).join(",")
    expect admin().post("/segments/{elm}/surveys", "\{\"leaks\":[{findings}]}").status() == 201
    late = new_leak(north, elm, 2, "2027-01-29")
    expect reported_ids() == [late]
  })
}

test "any supervisor gets every crew's overdue leaks, worst first" {
  with_server(() => {
    set_usual_grades()
    (north, south) = (new_crew("north"), new_crew("south"))
    (elm, oak) = (new_segment(north, "Elm St"), new_segment(south, "Oak St"))
    mild = new_leak(north, elm, 3, "2026-01-01")
    newer = new_leak(north, elm, 1, "2027-02-28")
    older = new_leak(south, oak, 1, "2027-02-20", at: "<script>")
    _ = new_leak(south, oak, 2, "2027-02-20")
    expect reported_ids() == [older, newer, mild]

    report = north.supervisor.client.get("/reports/overdue").body
    expect report.replace("\n", "").contains(
      "<tr><td>{older}</td><td>1</td><td>2027-02-20</td><td>9</td><td>south</td><td>Oak St</td>"
        + "<td>&lt;script&gt;</td><td>2027-02-20</td></tr>"
    )

    expect report.ends_with("End of the report: 3 overdue leaks.</p>")
    expect north.surveyor.client.get("/reports/overdue").status() == 403
  })
}

test "a report of several batches has each leak once" {
  with_server(() => {
    set_usual_grades()
    north = new_crew("north")
    findings = List.filled_by(1001, i => "\{\"grade\":{2 - i % 2},\"location\":\"x\"}").join(",")
    body = "\{\"surveyed_on\":\"2026-01-01\",\"leaks\":[{findings}]}"
    expect admin().post("/segments/{new_segment(north, "Elm St")}/surveys", body).status() == 201
    expect reported_ids()
      == List.filled_by(500, i => 2 * i + 2) + List.filled_by(501, i => 2 * i + 1)
  })
}
