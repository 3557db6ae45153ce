import codec
import keys
import sha256
import server/scenarios { anonymous, move_clock }
import ./helpers {
  Walk, add_person, admin, enter, months, new_crew, new_leak, new_segment, north_with,
  north_with_work, plan_of, regrade_on, set_grade, test_keys, with_server_in_january,
  with_server_in_october, work_in,
}
import ./intervals { Interval, Unit }
import ./leaks { Finding }

with scenarios
with Keys, keys.KeyChecks = test_keys()

const norths_plan: List<Text> = [
  "repair 4 on 2026-09-30, late",
  "survey Oak on 2026-10-01",
  "repair 2 on 2026-10-15",
  "recheck 2 on 2026-10-15",
  "recheck 1 on 2026-10-15",
  "survey Elm on 2026-10-15",
]

test "the plan has the work that's due within 14 days, or by the day that it's given" {
  with_server_in_october(() => {
    ann = north_with_work().surveyor.client
    expect plan_of(ann) == norths_plan and plan_of(admin()) == norths_plan
    expect plan_of(ann, "through=&crew_id=") == norths_plan
    expect plan_of(ann, "through=2026-10-16") == norths_plan + ["recheck 3 on 2026-10-16"]
    expect plan_of(ann, "through=2026-10-01") == norths_plan[..2]
    expect plan_of(ann, "through=9999-12-31").size == 10
    expect ann.get("/plan?through=2026-10-01").json_at("items")
      == `[{"kind":"repair","due_on":"2026-09-30","is_late":true,"crew_id":1,"crew_name":"North",`
        + `"segment_id":3,"segment_name":"Ash","leak_id":4,"grade":1,"location":"No. 4"},`
        + `{"kind":"survey","due_on":"2026-10-01","is_late":false,"crew_id":1,"crew_name":"North",`
        + `"segment_id":2,"segment_name":"Oak"}]`
  })
}

test "a day that has passed, or a field that the plan doesn't have, gets 400" {
  with_server_in_october(() => {
    ann = north_with_work().surveyor.client
    for query in [
      "through=2026-09-30", "until=2026-12-01", "until", "through=2026-12-01&Crew_id=1",
      "through=soon", "crew_id=North", "after=1", "limit=101",
    ] {
      expect ann.get("/plan?{query}").status() == 400
    }

    expect plan_of(ann, "%74hrough=2026-10-01&") == norths_plan[..2]
    expect anonymous().get("/plan").status() == 401
  })
}

test "work is late from the local midnight after its day, and a first survey never is" {
  with_server_in_october(() => {
    ann = north_with_work().surveyor.client
    move_clock(24h * 14 + 19h + 58m)  // It's 23:58 on October 15 in Chicago.
    expect plan_of(ann).filter(item => item.ends_with("late")) == norths_plan[..1]

    move_clock(2m)
    expect plan_of(ann) == [
      "repair 4 on 2026-09-30, late",
      "repair 2 on 2026-10-15, late",
      "recheck 2 on 2026-10-15, late",
      "recheck 1 on 2026-10-15, late",
      "survey Elm on 2026-10-15, late",
      "recheck 3 on 2026-10-16",
      "survey Oak on 2026-10-16",
    ]
  })
}

test "a surveyor gets only their own crew's work, which goes with its segment" {
  with_server_in_october(() => {
    (north, south) = (north_with_work(), new_crew("South"))
    bo = south.surveyor.client
    for client in [bo, add_person("newcomer", "surveyor").client] {
      expect plan_of(client).is_empty() and plan_of(client, "crew_id={north.id}").is_empty()
    }

    expect admin().patch("/segments/3", "\{\"crew_id\":{south.id}}").status() == 200
    surveys = norths_plan.filter(item => item.starts_with("survey"))
    expect plan_of(bo) == norths_plan.filter(item => not surveys.has(item))
    expect plan_of(north.surveyor.client) == surveys

    sue = south.supervisor.client
    expect plan_of(sue) == norths_plan and plan_of(sue, "crew_id={north.id}") == surveys
    expect plan_of(sue, "crew_id={south.id}") == plan_of(bo)
    expect plan_of(sue, "crew_id=99").is_empty()
  })
}

test "pages of any size give the same plan" {
  with_server_in_october(() => {
    north = north_with_work()
    _ = new_segment(north, "Fir")
    whole = plan_of(admin(), "through=2040-01-01")
    expect whole.size == 11
      and plan_of(admin(), "through=2040-01-01&limit={each(1, 2, 3)}") == whole
  })
}

test "rechecking a page's leaks makes the later pages skip and repeat nothing" {
  with_server_in_october(() => {
    north = new_crew("North")
    ann = north.surveyor.client
    findings = List.filled(250, `{"grade":2,"location":"x"}`).join(",")
    body = "\{\"surveyed_on\":\"2026-04-10\",\"leaks\":[{findings}]}"
    expect ann.post("/segments/{new_segment(north, "Elm")}/surveys", body).status() == 201
    all = List.filled_by(250, i => "recheck {i + 1} on 2026-10-10")

    first = ann.get("/plan")
    expect work_in(first) == all[..100]
    for id in 1..=100 {
      expect ann.post("/leaks/{id}/regrade", `{"grade":2}`).status() == 200
    }

    second = ann.get("/plan?after={first.text_at("next")}")
    third = ann.get("/plan?after={second.text_at("next")}")
    expect work_in(second) == all[100..200] and work_in(third) == all[200..]
    expect not third.contains(`"next"`)
  })
}

test "work that's added before the last page's end isn't listed, and moves no other item" {
  with_server_in_october(() => {
    north = north_with_work()
    first = admin().get("/plan?limit=3")
    _ = new_leak(north, 3, 1, "2026-09-01")
    expect work_in(admin().get("/plan?after={first.text_at("next")}")) == norths_plan[3..]
  })
}

test "a `next` names its item's place, and work that moves before it isn't on a later page" {
  with_server_in_january(() => {
    found = [2, 2, 3].map(grade => Finding { grade, location: "No. 5" })
    _ = enter(north_with(["Elm"]), 1, Walk { surveyed_on: "2026-10-01", leaks: found })
    (first, next) = (admin().get("/plan?limit=1"), "2026-10-08_recheck_2_1_f84f5c71")
    expect work_in(first) == ["recheck 1 on 2026-10-08, late"] and first.text_at("next") == next

    rest: List<Text> = [
      "recheck 2 on 2026-10-08, late",
      "repair 1 on 2026-10-31, late",
      "repair 2 on 2026-10-31, late",
      "recheck 3 on 2026-11-01, late",
    ]
    expect work_in(admin().get("/plan?after={next}")) == rest

    expect regrade_on("2026-10-02", 3, 1).status() == 200
    expect work_in(admin().get("/plan?after={next}")) == rest[..3]
    expect plan_of(admin())[..2]
      == ["repair 3 on 2026-10-02, late", "recheck 3 on 2026-10-03, late"]
  })
}

test "a `next` that's been damaged gets 400, and no `after` gets a 500" {
  with_server_in_october(() => {
    _ = north_with_work()
    next = admin().get("/plan?limit=3").text_at("next")
    for damaged in [copy next.first_bytes(next.size - 1), next.replace("2026", "2027"), "{next}0"] {
      expect admin().get("/plan?after={damaged}").status() == 400
    }

    for (day, status) in [("0000-01-01", 400), ("0001-01-01", 200), ("9999-12-31", 200)] {
      for n in [Int.min_value(), Int.max_value()] {
        place = "{day}_recheck_{n}_{n}"
        forged = "{place}_{codec.hex(sha256.sha256(place)[..4])}"
        expect admin().get("/plan?after={forged}").status() == status
      }
    }
  })
}

test "an older build's `next` still works" {
  with_server_in_october(() => {
    north = north_with_work()
    _ = new_leak(north, 3, 1, "2025-01-08")

    // Its page ended at the repair of leak 511, of grade 1, on 2025-01-08.
    older = "g3x4h6u87GTB2PNKMjAyNS0wMS0wOMHY80ExwdjzQTHB2PNDNTExG4MfZu4A"
    page = admin().get("/plan?limit=2&after={older}")
    expect work_in(page) == norths_plan[..2]
    expect work_in(admin().get("/plan?after={page.text_at("next")}")) == norths_plan[2..]
  })
}

// A month after any of the first four is the same day, and they may be graded in any order.
const month_ends: List<Text> = [
  "2026-01-28", "2026-01-29", "2026-01-30", "2026-01-31", "2026-01-27", "2026-02-01",
  "2026-02-28", "2026-03-01", "2026-03-30", "2026-03-31", "2025-10-01", "2026-10-01",
]

type Level = Int where 1 <= it <= 3
type MonthEnd = Int where 0 <= it < 12
type Found = List<(Level, MonthEnd)> where it.size <= 12

// Each leak has a segment of its own, and two more have never been surveyed.
fn expect_pages_to_agree(found: Found, recheck: Interval) {
  with_server_in_october(() => {
    set_grade(1, 0, :days, recheck: months(1))
    for grade in 2..=3 { set_grade(grade, 1, :months, recheck) }
    north = new_crew("North")
    for name in ["Fir", "Oak"] { _ = new_segment(north, name) }
    for i, (grade, day) in found {
      _ = new_leak(north, new_segment(north, "Main {i}"), grade, month_ends[day])
    }

    for query in ["through=2026-10-01", "through=9999-12-31"] {
      whole = work_in(admin().get("/plan?{query}"))
      for limit in 1..=3 {
        expect plan_of(north.surveyor.client, "{query}&limit={limit}") == whole
      }
    }
  })
}

test "small pages give what one page does, however the work's days tie" (
  found: Found,
  count: Level,
  unit: Unit,
) {
  set_time_limit(5m)
  expect_pages_to_agree(found, Interval { count, unit })
}

test "rechecks from several days that fall due at a month's end are paged by their ids" {
  days: List<MonthEnd> = [3, 3, 3, 2, 2, 1, 0, 0, 0, 3, 4, 5, 9, 9, 8, 8, 8, 7, 6]
  grade: Level = each(1, 2)  // Only grade 2 has repairs on the same days.
  expect_pages_to_agree(days[each(0, 7)..][..12].map(day => (grade, day)), months(1))
}

// The leaks of January 27 fall due a day ahead, so a page can start before the shared day and stop
// inside it. On that day, those that were graded last have the lowest ids.
test "a page that starts before a month's end and stops inside it skips no recheck" {
  ahead: List<MonthEnd> = List.filled(each(1, 2, 3), 4)
  days: List<MonthEnd> = [3, 3, 3, 2, 2, 1, 1, 1, 0, 0]
  sharing = days[each(0, 3, 5)..][..5]
  expect_pages_to_agree((ahead + sharing).map(day => (Level(1), day)), months(1))
}
