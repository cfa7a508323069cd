import json
import server/scenarios { hour, wait }
import /src/samples { at, earthquake, lift_closed, notice_of }
import /src/scenes { admin, announce, dispatcher, staff, with_ueno }

with scenarios

test "a notice is posted, amended and withdrawn" {
  with_ueno(() => {
    path = announce(notice_of(lift_closed(), urgent: false, platforms: ["3"]))
    expect admin().put("/stations/ueno", `{"platforms":["1","2"]}`).status() == 409

    var text = lift_closed()
    text.en.short = "No lift"
    amended = dispatcher().patch(path, json.object().put("urgent", true).put("text", text).finish())
    expect amended.json_at("urgent") == "true" and amended.text_at("text.en.short") == "No lift"
    expect staff().get("/notices").json_at("items.0") == amended.body

    expect staff().delete(path).status() == 403
    expect dispatcher().delete(path).status() == 204
    expect staff().get("/notices").int_at("items.size") == 0
  })
}

test "a notice's Japanese can't be changed without its English" {
  with_ueno(() => {
    path = announce(notice_of(earthquake(), urgent: true))
    refused =
      dispatcher().patch(path, `{"text":{"ja":{"long":"運転を再開しました","short":"運転再開"}}}`)
    expect refused.status() == 400 and refused.text_at("field") == "text.en"

    expect dispatcher().patch(path, `{"urgent":false}`).status() == 200
    expect staff().get("/notices").json_at("items.0.text") == json.encode(earthquake())
    expect dispatcher().delete(path).status() == 204
  })
}

test "a notice that nobody would see is refused" {
  with_ueno(() => {
    path = announce(notice_of(earthquake(), urgent: true))
    for patch in [
      `{"places":[]}`,
      `{"places":[{"station":"nowhere"}]}`,
      `{"places":[{"station":"ueno","platforms":["9"]}]}`,
      `{"ends_at":"2027-03-01T17:00:00+09:00"}`,
      `{"text":{"en":null}}`,
      `{"text":null}`,
    ] {
      expect dispatcher().patch(path, patch).status() == 400
    }
  })
}

test "a notice is removed when it ends" {
  with_ueno(() => {
    _ = announce(notice_of(earthquake(), urgent: true, ends_at: at("18:30")))
    _ = announce(notice_of(lift_closed(), urgent: false))
    wait(hour)
    expect staff().get("/notices").int_at("items.size") == 1
  })
}

test "a notice's end is changed, left out or removed" {
  with_ueno(() => {
    path = announce(notice_of(earthquake(), urgent: true, ends_at: at("18:30")))
    _ = dispatcher().patch(path, `{"ends_at":"2027-03-01T19:00:00+09:00"}`)
    expect dispatcher().patch(path, `{"urgent":false}`).json_at("ends_at")
      == json.encode(at("19:00"))

    expect dispatcher().patch(path, `{"ends_at":null}`).status() == 200
    expect not staff().get("/notices").body.contains("ends_at")
  })
}

test "ordinary notices can't keep an urgent one out" {
  with_ueno(() => {
    for urgent in [false, true] {
      notice = notice_of(earthquake(), urgent)
      for _ in 0..20 { _ = announce(notice) }
      expect dispatcher().post("/notices", json.encode(notice.details)).status() == 409
    }
  })
}
