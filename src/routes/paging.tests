import server/scenarios
import /src/samples { train }
import /src/scenes { enter, staff, with_platforms }

with scenarios

const departures = "/stations/ueno/departures"

test "each list takes a limit of 1 to 200" {
  with_platforms(["1", "2"], () => {
    for list in ["/stations", departures, "/notices", "/displays"] {
      for limit in [1, 200] { expect staff().get("{list}?limit={limit}").status() == 200 }
      for limit in [0, 201] { expect staff().get("{list}?limit={limit}").status() == 400 }
    }
  })
}

test "a list has 50 items at a time unless it's given a limit" {
  with_platforms(["1", "2"], () => {
    for _ in 0..51 { _ = enter(train("18:30", "1")) }
    first = staff().get(departures)
    expect first.int_at("items.size") == 50
    second = staff().get("{departures}?from={first.text_at("next")}")
    expect second.int_at("items.size") == 1 and second.json_at("next") == "null"
  })
}
