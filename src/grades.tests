import keys
import tasks
import server/scenarios
import ./helpers {
  add_person, admin, months, new_crew, new_leak, new_segment, plan_of, set_grade, test_keys,
  with_server, with_server_in_january,
}

with scenarios
with Keys, keys.KeyChecks = test_keys()

test "an admin sets each grade's interval, and anyone who's signed in can read them" {
  with_server(() => {
    ann = add_person("ann", "surveyor").client
    set_grade(3, 30, :days)
    set_grade(1, 0, :days)
    set_grade(3, 6, :months)
    expect ann.get("/grades").body
      == `[{"number":1,"interval":{"count":0,"unit":"days"}},`
        + `{"number":3,"interval":{"count":6,"unit":"months"}}]`

    expect ann.put("/grades/1", `{"interval":{"count":9,"unit":"days"}}`).status() == 403
    expect admin().put("/grades/1", `{"interval":{"count":-1,"unit":"days"}}`).status() == 400
    expect admin().put("/grades/0", `{"interval":{"count":9,"unit":"days"}}`).status() == 404
  })
}

test "a grade may have a recheck of at least a day, and setting that to null removes it" {
  with_server(() => {
    yearly = `"interval":{"count":12,"unit":"months"}`
    daily = `"recheck":{"count":1,"unit":"days"}`
    expect admin().put("/grades/2", "\{{yearly},{daily}}").body
      == "\{\"number\":2,{yearly},{daily}}"

    wrong = each(`{"count":0,"unit":"days"}`, `{"count":0,"unit":"months"}`, `{"count":6}`)
    expect admin().put("/grades/2", "\{{yearly},\"recheck\":{wrong}}").status() == 400
    expect admin().get("/grades").body == "[\{\"number\":2,{yearly},{daily}}]"

    expect admin().put("/grades/2", "\{{yearly},\"recheck\":null}").status() == 200
    expect admin().get("/grades").body == "[\{\"number\":2,{yearly}}]"
  })
}

test "changing just a grade's interval keeps its rechecks in the plan, and a null ends them" {
  with_server_in_january(() => {
    north = new_crew("North")
    _ = new_leak(north, new_segment(north, "Elm"), 3, "2026-10-01")
    shorter = `"interval":{"count":5,"unit":"months"}`
    monthly = `"recheck":{"count":1,"unit":"months"}`

    expect admin().put("/grades/3", "\{{shorter}}").body == "\{\"number\":3,{shorter},{monthly}}"
    expect plan_of(admin()) == ["recheck 1 on 2026-11-01, late"]
    expect admin().get("/leaks/1").text_at("deadline") == "2027-04-01"

    expect admin().put("/grades/3", "\{{shorter},\"recheck\":null}").body
      == "\{\"number\":3,{shorter}}"
    expect plan_of(admin()).is_empty()
    expect admin().get("/leaks/1").text_at("deadline") == "2027-04-01"

    expect admin().put("/grades/4", "\{{shorter}}").body == "\{\"number\":4,{shorter}}"
  })
}

type Level = Int where 1 <= it <= 2
type Sent = left_out | null | period(Period)
data Setting { number: Level, interval: Interval, recheck: Sent }
type Settings = List<Setting> where it.size <= 10

fn Setting.send(self) -> scenarios.Reply {
  recheck = match @recheck {
    :left_out => ""
    :null => ",\"recheck\":null"
    :period(period) => ",\"recheck\":{json.encode(period)}"
  }

  admin().put("/grades/{@number}", "\{\"interval\":{json.encode(@interval)}{recheck}}")
}

fn grade_after(settings: [Setting], number: Level) -> Grade? {
  own = settings.filter(setting => setting.number == number)
  named = own.last_where(setting => setting.recheck is not :left_out)?.recheck
  recheck: Period? = if named is some(:period(period)) { period } else { none }
  Grade { number, interval: (try own.last()).interval, recheck_period: recheck }
}

test "a grade has the recheck that an admin last named for it" (settings: Settings) {
  set_time_limit(5m)
  with_server(
    () => for i, setting in settings {
      so_far = settings[..i + 1]
      expect setting.send().body == json.encode(grade_after(so_far, setting.number))
      expect admin().get("/grades").body
        == json.encode([1, 2].filter_map(number => grade_after(so_far, number)))
    }
  )
}

test "an interval that's set at the same time as a recheck doesn't undo it" {
  with_server(() => {
    if each(false, true) { set_grade(1, 6, :months, recheck: months(1)) }
    sent: [Sent] = [:left_out, :period(months(2)), :left_out]
    statuses = simulate(only: [], () => tasks.map_index(3, i => {
      Setting { number: 1, interval: months(5), recheck: sent[i] }.send().status()
    }))

    expect statuses == [200, 200, 200] and admin().get("/grades").int_at("0.recheck.count") == 2
  })
}

test "grades go up to 99, and intervals up to 9,999" {
  with_server_in_january(() => {
    expect admin().put("/grades/99", `{"interval":{"count":9999,"unit":"days"}}`).status() == 200
    expect admin().put("/grades/99", `{"interval":{"count":10000,"unit":"days"}}`).status() == 400
    expect admin().put("/grades/100", `{"interval":{"count":9999,"unit":"days"}}`).status() == 404
  })
}
