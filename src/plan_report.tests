import keys
import server/scenarios { anonymous }
import ./helpers {
  admin, new_crew, new_leak, new_segment, new_token, north_with_work, plan_page_rows, test_keys,
  with_server_in_october,
}

with scenarios
with Keys, keys.KeyChecks = test_keys()

const norths_rows: List<Text> = [
  "late,2026-09-30 (late),repair,4,1,North,Ash,No. 4",
  "coming,2026-10-01,survey,,,North,Oak,",
  "coming,2026-10-15,repair,2,2,North,Ash,No. 2",
  "coming,2026-10-15,recheck,2,2,North,Ash,No. 2",
  "coming,2026-10-15,recheck,1,3,North,Ash,No. 1",
  "coming,2026-10-15,survey,,,North,Elm,",
]

test "a supervisor's browser opens the plan's page, and the two reports link to each other" {
  with_server_in_october(() => {
    north = north_with_work()
    token = new_token(north.supervisor.id)
    var browser = anonymous().with_cookies()
    expect browser.post("/sign-in", "token={token}").body.contains(`<a href="/reports/plan">`)

    page = browser.get("/reports/plan")
    expect plan_page_rows(page) == norths_rows and page.header("cache-control") == "no-store"
    expect page.body.contains("6 items on 2026-10-01, with 1 late.")
    expect page.body.contains(`<a href="/reports/overdue">`) and page.body.contains("Sign out")
    expect page.body.ends_with("End of the plan: 6 items.</p>")

    expect browser.get("/plan").status() == 401
    expect north.surveyor.client.get("/reports/plan").status() == 403
  })
}

test "the page takes the plan's options, and its form shows those that were chosen" {
  with_server_in_october(() => {
    (north, south) = (north_with_work(), new_crew("South"))
    _ = new_segment(south, "Fir")

    blank = admin().get("/reports/plan?through=&crew_id=")
    expect plan_page_rows(blank).size == 7 and not blank.body.contains("selected")
    expect blank.body.contains(`name="through" value="2026-10-15" min="2026-10-01"`)

    chosen = admin().get("/reports/plan?through=2026-10-01&crew_id={north.id}")
    expect plan_page_rows(chosen) == norths_rows[..2]
    expect chosen.body.contains(`name="through" value="2026-10-01"`)
    expect chosen.body.contains(`selected="">North</option>`) and chosen.body.count("selected") == 1

    unknown = admin().get("/reports/plan?crew_id=99")
    expect plan_page_rows(unknown).is_empty() and unknown.body.contains(`selected="">No such crew`)

    for query in ["through=2026-09-30", "until=2026-12-01", "limit=1"] {
      expect admin().get("/reports/plan?{query}").status() == 400
    }
  })
}

test "no name or place puts markup in the page" {
  with_server_in_october(() => {
    north = new_crew("North")
    expect admin().patch("/crews/{north.id}", `{"name":"<script>"}`).status() == 200
    _ = new_leak(north, new_segment(north, "<script>"), 1, "2026-10-01", at: "<script>")
    page = admin().get("/reports/plan").body
    expect not page.contains("<script>") and page.count("&lt;script&gt;") == 4
  })
}

test "a plan of several batches has each item once" {
  with_server_in_october(() => {
    north = new_crew("North")
    findings = List.filled(501, `{"grade":2,"location":"x"}`).join(",")
    body = "\{\"surveyed_on\":\"2025-10-20\",\"leaks\":[{findings}]}"
    expect admin().post("/segments/{new_segment(north, "Elm")}/surveys", body).status() == 201
    expect plan_page_rows(admin().get("/reports/plan?through=2026-10-20"))
      == List.filled_by(501, i => "late,2026-04-20 (late),recheck,{i + 1},2,North,Elm,x")
        + List.filled_by(501, i => "coming,2026-10-20,repair,{i + 1},2,North,Elm,x")
        + ["coming,2026-10-20,survey,,,North,Elm,"]
  })
}
