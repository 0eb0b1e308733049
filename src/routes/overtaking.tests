// Days on the usual line, in which a stream of lesser trains comes up behind an express that's
// held.
import server/scenarios { Reply }
import /src/railway/line
import /src/railway/timetable { clock, midnight }
import /src/scenes { Rivals, Stop, run_of, sign_up, with_server }

fn every_two_hours(first: Int) -> List<Text> {
  List.filled_by((midnight - first).ceil_div(120), i => clock(first + 120 * i))
}

// Runs day 1. Nothing breaks down, so the forecast and a trial are the same.
fn first_day(rivals: Rivals) -> Reply {
  foreseen = ["", "?trial=1"].map(query => rivals.owners[0].get("{rivals.game}/forecast{query}"))
  sheet = rivals.play(1)
  expect foreseen.all(reply => reply.body == sheet.body)
  sheet
}

test "goods trains don't keep leaving a siding ahead of an express that has waited" with scenarios {
  with_server(() => {
    (ann, bo) = (sign_up("ann"), sign_up("bo"))
    rivals = Rivals([ann, bo], line.the_hills)
    rivals.run(ann, "express", 5, "Aberlyn", ["09:00"])
    stops: List<Stop> = [
      Stop { place: "Summit", minutes: 5 },
      Stop { place: "Blackwood", minutes: 20 },
    ]
    for first in [360, 390] {
      for from in ["Aberlyn", "Highcross"] {
        rivals.run(bo, "goods", 1, from, every_two_hours(first), stops)
      }
    }

    sheet = first_day(rivals)
    (express, goods) = (run_of(sheet, 1), run_of(sheet, 2, 2))
    expect sheet.text_at("{express}.times.2.arrival") == "09:08"
    expect sheet.text_at("{express}.times.2.departure") == "10:28"
    expect sheet.int_at("{express}.minutes_late") == 80 and sheet.int_at("companies.0.profit") == 70

    expect sheet.json_at("{goods}.delays.1")
      == `{"at":"10:19","minutes":9,"place":"Fernbridge","cause":"gave_way","by":1,`
        + `"account":"Held at Fernbridge to give way to No. 1 Tank."}`
  })
}

test "locals don't keep leaving a yard ahead of an express until it's canceled" with scenarios {
  with_server(() => {
    (ann, bo, cy) = (sign_up("ann"), sign_up("bo"), sign_up("cy"))
    rivals = Rivals([ann, bo, cy], line.the_hills)
    rivals.run(ann, "express", 10, "Aberlyn", ["09:00"])
    for i, first in [360, 360, 405, 405, 450] {
      (owner, from) = if i % 2 == 0 { (bo, "Aberlyn") } else { (cy, "Highcross") }
      rivals.run(owner, "local", 1, from, every_two_hours(first), [
        Stop { place: "Summit", minutes: 30 },
      ])
    }

    sheet = first_day(rivals)
    express = run_of(sheet, 1)
    expect sheet.int_at("{express}.minutes_late") == 114
      and sheet.int_at("companies.0.profit") == 144
    expect sheet.text_at("{express}.times.0.departure") == "10:54"
  })
}
