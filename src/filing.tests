import keys
import server/scenarios
import ./helpers {
  admin, new_crew, new_leak, new_segment, set_usual_grades, test_keys, with_server,
}

with scenarios
with Keys, keys.KeyChecks = test_keys()

const header: Str = "\u{feff}leak,segment,crew,location,found_on,found_grade,graded_on,grade,deadline,repaired_on,status\r\n"

test "the filing has every leak, whether it's open, overdue or repaired" {
  with_server(() => {
    expect admin().get("/reports/leaks.csv").body == header

    set_usual_grades()
    north = new_crew("north")
    (ann, elm) = (north.surveyor.client, new_segment(north, "Elm St"))
    for grade in [3, 2, 3] { _ = new_leak(north, elm, grade, "2027-01-10") }
    _ = ann.post("/leaks/3/regrade", `{"grade":1,"graded_on":"2027-02-01"}`)
    _ = ann.post("/leaks/3/repair", `{"repaired_on":"2027-02-02"}`)

    file = north.supervisor.client.get("/reports/leaks.csv")
    expect file.header("content-disposition").contains("leaks-2027-03-01.csv")
    expect file.body
      == header
        + "1,Elm St,north,No. 5,2027-01-10,3,2027-01-10,3,2027-07-10,,open\r\n"
        + "2,Elm St,north,No. 5,2027-01-10,2,2027-01-10,2,2027-02-09,,overdue\r\n"
        + "3,Elm St,north,No. 5,2027-01-10,3,2027-02-01,1,2027-02-01,2027-02-02,repaired\r\n"
    expect ann.get("/reports/leaks.csv").status() == 403
  })
}

test "a surveyor's text stays in its cell, and can't run as a formula" {
  with_server(() => {
    set_usual_grades()
    north = new_crew("north")
    _ = new_leak(north, new_segment(north, "Elm St"), 1, "2027-03-01", at: `=SUM(1), "rear"`)
    lines = csv.decode<Line>(admin().get("/reports/leaks.csv").body, ',')
    expect lines.map(line => line.location) == [`'=SUM(1), "rear"`]
  })
}
