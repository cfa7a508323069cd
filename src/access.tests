import json
import server/scenarios
import ./main
import ./samples { earthquake, notice_of }
import ./scenes { admin, holder_of }

with scenarios

test "a token that's in two lists has the lower role" {
  token = "sho-0123456789abcdef"
  lists: List<Text> = [
    "ADMIN_TOKENS=aki:aki-0123456789abcdef,sho:{token}",
    "STAFF_TOKENS=sho:{token}",
  ]

  scenarios.run(main.main, settings: lists, () => {
    station = `{"platforms":["1","2"]}`
    expect admin().put("/stations/ueno", station).status() == 201

    both = holder_of("sho", token)
    notice = json.encode(notice_of(earthquake(), urgent: true).details)
    expect both.get("/stations").status() == 200
    expect both.put("/stations/ueno", station).status() == 403
    expect both.post("/notices", notice).status() == 403
  })
}
