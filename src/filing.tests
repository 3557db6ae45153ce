import json
import keys
import server/scenarios
import ./fields { Location, Name }
import ./helpers {
  admin, new_crew, new_leak, new_segment, set_grade, set_usual_grades, test_keys, with_server,
}

with scenarios
with Keys, keys.KeyChecks = test_keys()

const header: Str = "\u{feff}leak,segment,crew,location,found_on,found_grade,graded_on,grade,deadline,repaired_on,status\r\n"

test "the filing has every leak, whether it's open, overdue or repaired" {
  with_server(() => {
    expect admin().get("/reports/leaks.csv").body == header

    set_usual_grades()
    north = new_crew("north")
    (ann, elm) = (north.surveyor.client, new_segment(north, "Elm St"))
    for grade in [3, 2, 3] { _ = new_leak(north, elm, grade, "2027-01-10") }
    _ = ann.post("/leaks/3/regrade", `{"grade":1,"graded_on":"2027-02-01"}`)
    _ = ann.post("/leaks/3/repair", `{"repaired_on":"2027-02-02"}`)

    file = north.supervisor.client.get("/reports/leaks.csv")
    expect file.header("content-disposition").contains("leaks-2027-03-01.csv")
    expect file.body
      == header
        + "1,Elm St,north,No. 5,2027-01-10,3,2027-01-10,3,2027-07-10,,open\r\n"
        + "2,Elm St,north,No. 5,2027-01-10,2,2027-01-10,2,2027-02-09,,overdue\r\n"
        + "3,Elm St,north,No. 5,2027-01-10,3,2027-02-01,1,2027-02-01,2027-02-02,repaired\r\n"
    expect ann.get("/reports/leaks.csv").status() == 403
  })
}

test "a surveyor's text stays in its cell, and can't run as a formula" {
  with_server(() => {
    set_usual_grades()
    north = new_crew("north")
    _ = new_leak(north, new_segment(north, "Elm St"), 1, "2027-03-01", at: `=SUM(1), "rear"`)
    lines = csv.decode<Line>(admin().get("/reports/leaks.csv").body, ',')
    expect lines.map(line => line.location) == [`'=SUM(1), "rear"`]
  })
}

const exact_path: Str = "/reports/leaks.csv?text=exact"

test "the exact filing has coordinates, stations and formulas as they were entered" {
  with_server(() => {
    expect "\u{feff}{admin().get(exact_path).body}" == header

    set_usual_grades()
    north = new_crew("north")
    elm = new_segment(north, "Elm St")
    places: List<Text> = ["41.8781, -87.6298", "12+50", "=1+1", "007", `'Old "Mill" Rd`]
    for place in places { _ = new_leak(north, elm, 3, "2026-03-01", at: place) }

    file = admin().get(exact_path).body
    exact = csv.decode<Line>(file, ',')
    expect file.starts_with("leak") and exact.map(line => line.location) == places
    expect file.contains(`,north,"41.8781, -87.6298",`) and file.contains(`,"'Old ""Mill"" Rd",`)

    marked = csv.decode<Line>(admin().get("/reports/leaks.csv").body, ',')
    expect marked[..4] == exact[..4].map(line => Line { ..line, location: "'{line.location}" })
    expect marked.size == 5 and north.surveyor.client.get(exact_path).status() == 403
  })
}

test "any other value of text is refused" {
  with_server(() => {
    for query in ["text=raw", "text=", "text", "text=Exact", "text=exact&text=raw"] {
      expect admin().get("/reports/leaks.csv?{query}").status() == 400
    }
  })
}

fn check_exact(crew: Str, segment: Str, location: Str) {
  with_server(() => {
    set_grade(1, 0, :days)
    north = new_crew("north")
    renamed = admin().patch("/crews/{north.id}", json.object().put("name", crew).finish())
    expect renamed.status() == 200
    _ = new_leak(north, new_segment(north, segment), 1, "2027-03-01", at: location)

    rows = csv.rows(admin().get(exact_path).body, ',')
    expect rows.size == 2 and rows[1][1] == segment and rows[1][2] == crew
    expect rows[1][3] == location
  })
}

test "the exact filing keeps spaces, marks and accents in each of its texts" {
  text = each(" -1 ", "@a;b", `"`, "''=1", "Ri\u{301}o, 東", `\N`)
  check_exact(text, text, text)
}

test "any text reads back from the exact filing" (crew: Name, segment: Name, location: Location) {
  set_time_limit(5m)
  check_exact(crew, segment, location)
}
