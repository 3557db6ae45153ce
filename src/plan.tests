import keys
import server/scenarios { anonymous, move_clock }
import ./helpers {
  add_person, admin, new_crew, new_leak, new_segment, north_with_work, plan_of, test_keys,
  with_server_in_october, work_in,
}

with scenarios
with Keys, keys.KeyChecks = test_keys()

const norths_plan: List<Text> = [
  "repair 4 on 2026-09-30, late",
  "survey Oak on 2026-10-01",
  "repair 2 on 2026-10-15",
  "recheck 2 on 2026-10-15",
  "recheck 1 on 2026-10-15",
  "survey Elm on 2026-10-15",
]

test "the plan has the work that's due within 14 days, or by the day that it's given" {
  with_server_in_october(() => {
    ann = north_with_work().surveyor.client
    expect plan_of(ann) == norths_plan and plan_of(admin()) == norths_plan
    expect plan_of(ann, "through=&crew_id=") == norths_plan
    expect plan_of(ann, "through=2026-10-16") == norths_plan + ["recheck 3 on 2026-10-16"]
    expect plan_of(ann, "through=2026-10-01") == norths_plan[..2]
    expect plan_of(ann, "through=9999-12-31").size == 10
    expect ann.get("/plan?through=2026-10-01").json_at("items")
      == `[{"kind":"repair","due_on":"2026-09-30","is_late":true,"crew_id":1,"crew_name":"North",`
        + `"segment_id":3,"segment_name":"Ash","leak_id":4,"grade":1,"location":"No. 4"},`
        + `{"kind":"survey","due_on":"2026-10-01","is_late":false,"crew_id":1,"crew_name":"North",`
        + `"segment_id":2,"segment_name":"Oak"}]`
  })
}

test "a day that has passed, or a field that the plan doesn't have, gets 400" {
  with_server_in_october(() => {
    ann = north_with_work().surveyor.client
    for query in [
      "through=2026-09-30", "until=2026-12-01", "until", "through=2026-12-01&Crew_id=1",
      "through=soon", "crew_id=North", "after=1", "limit=101",
    ] {
      expect ann.get("/plan?{query}").status() == 400
    }

    expect plan_of(ann, "%74hrough=2026-10-01&") == norths_plan[..2]
    expect anonymous().get("/plan").status() == 401
  })
}

test "work is late from the local midnight after its day, and a first survey never is" {
  with_server_in_october(() => {
    ann = north_with_work().surveyor.client
    move_clock(24h * 14 + 19h + 58m)  // It's 23:58 on October 15 in Chicago.
    expect plan_of(ann).filter(item => item.ends_with("late")) == norths_plan[..1]

    move_clock(2m)
    expect plan_of(ann) == [
      "repair 4 on 2026-09-30, late",
      "repair 2 on 2026-10-15, late",
      "recheck 2 on 2026-10-15, late",
      "recheck 1 on 2026-10-15, late",
      "survey Elm on 2026-10-15, late",
      "recheck 3 on 2026-10-16",
      "survey Oak on 2026-10-16",
    ]
  })
}

test "a surveyor gets only their own crew's work, which goes with its segment" {
  with_server_in_october(() => {
    (north, south) = (north_with_work(), new_crew("South"))
    bo = south.surveyor.client
    for client in [bo, add_person("newcomer", "surveyor").client] {
      expect plan_of(client).is_empty() and plan_of(client, "crew_id={north.id}").is_empty()
    }

    expect admin().patch("/segments/3", "\{\"crew_id\":{south.id}}").status() == 200
    surveys = norths_plan.filter(item => item.starts_with("survey"))
    expect plan_of(bo) == norths_plan.filter(item => not surveys.has(item))
    expect plan_of(north.surveyor.client) == surveys

    sue = south.supervisor.client
    expect plan_of(sue) == norths_plan and plan_of(sue, "crew_id={north.id}") == surveys
    expect plan_of(sue, "crew_id={south.id}") == plan_of(bo)
    expect plan_of(sue, "crew_id=99").is_empty()
  })
}

test "pages of any size give the same plan" {
  with_server_in_october(() => {
    north = north_with_work()
    _ = new_segment(north, "Fir")
    whole = plan_of(admin(), "through=2040-01-01")
    expect whole.size == 11
      and plan_of(admin(), "through=2040-01-01&limit={each(1, 2, 3)}") == whole
  })
}

test "rechecking a page's leaks makes the later pages skip and repeat nothing" {
  with_server_in_october(() => {
    north = new_crew("North")
    ann = north.surveyor.client
    findings = List.filled(250, `{"grade":2,"location":"x"}`).join(",")
    body = "\{\"surveyed_on\":\"2026-04-10\",\"leaks\":[{findings}]}"
    expect ann.post("/segments/{new_segment(north, "Elm")}/surveys", body).status() == 201
    all = List.filled_by(250, i => "recheck {i + 1} on 2026-10-10")

    first = ann.get("/plan")
    expect work_in(first) == all[..100]
    for id in 1..=100 {
      expect ann.post("/leaks/{id}/regrade", `{"grade":2}`).status() == 200
    }

    second = ann.get("/plan?after={first.text_at("next")}")
    third = ann.get("/plan?after={second.text_at("next")}")
    expect work_in(second) == all[100..200] and work_in(third) == all[200..]
    expect not third.contains(`"next"`)
  })
}

test "work that's added before the last page's end isn't listed, and moves no other item" {
  with_server_in_october(() => {
    north = north_with_work()
    first = admin().get("/plan?limit=3")
    _ = new_leak(north, 3, 1, "2026-09-01")
    expect work_in(admin().get("/plan?after={first.text_at("next")}")) == norths_plan[3..]
  })
}
