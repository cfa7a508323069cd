import server/scenarios { anonymous, minute, power_loss, start, wait }
import /src/samples { bilingual, earthquake, lift_closed, notice_of, train }
import /src/scenes {
  admin, announce, dispatcher, enter, holder_of, install, shown_on, with_platforms, with_ueno,
}

with scenarios

test "a platform change reaches the old and the new platform, even after a power failure" {
  with_ueno(() => {
    (one, two, three) = (install("one", ["1"]), install("two", ["2"]), install("three", ["3"]))
    path = enter(train("18:05", "1"))
    expect shown_on(one) == ["18:05 東京", "18:05 Tokyo"]
    nothing = shown_on(two)
    expect nothing == ["3時間以内に発車する列車|はありません", "No departures in the|next 3 hours"]

    expect dispatcher().patch(path, `{"platform":"2"}`).status() == 200
    power_loss()
    start([])
    for display in [one, two] {
      expect shown_on(display) == ["18:05 東京   2番線に変更", "18:05 Tokyo   Now Plat.2"]
    }

    expect shown_on(three) == nothing
    wait(6 * minute)
    expect shown_on(one) == nothing and shown_on(two) == nothing
  })
}

test "a destination is wrapped by the same rules as a notice" {
  with_platforms(["1", "2"], () => {
    japanese = install("ja", ["1"], columns: 14, languages: [:ja])
    english = install("en", ["1"], columns: 17, languages: [:en])
    (ja, en) = ("成田空港\u{3000}第２ビル", "Airport T1-2 Station")
    _ = enter(train("18:30", "1", bilingual(ja, ja, en, en)))
    expect shown_on(japanese) == ["18:30 成田空港|第２ビル"]
    expect shown_on(english) == ["18:30 Airport|T1-2 Station"]
  })
}

test "a notice reaches each of its stations and no other, and the newest comes first" {
  with_ueno(() => {
    display = install("one", ["1"])
    expect admin().put("/stations/oji", `{"platforms":["1"]}`).status() == 201
    _ = announce(notice_of(lift_closed(), urgent: true))
    path = announce(notice_of(earthquake(), urgent: true))
    _ = dispatcher().patch(path, `{"places":[{"station":"oji"},{"station":"ueno"}]}`)
    expect shown_on(display)[..4] == [
      "地震 避難してください",
      "Earthquake. Leave the|station.",
      "エレベーターは点検中です",
      "The lift is being|inspected",
    ]

    _ = dispatcher().patch(path, `{"places":[{"station":"oji"}]}`)
    expect shown_on(display)[0] == "エレベーターは点検中です"
  })
}

test "a display's token is good only for polling, and only until it's replaced" {
  with_ueno(() => {
    display = install("one", ["1"])
    expect display.get("/stations").status() == 401
    expect anonymous().post("/poll", "\{}").status() == 401
    expect admin().post("/poll", "\{}").status() == 401

    path = "/stations/ueno/displays/one"
    expect admin().put(path, `{"columns":32,"rows":2}`).status() == 200
    expect display.post("/poll", "\{}").status() == 200

    renewed = holder_of("one", admin().post("{path}/token", "").text_at("token"))
    expect display.post("/poll", "\{}").status() == 401
    expect renewed.post("/poll", "\{}").status() == 200
    expect admin().delete(path).status() == 204
    expect renewed.post("/poll", "\{}").status() == 401
  })
}
