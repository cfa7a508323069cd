// Checks that what's stored names only platforms that its station has.
part of state

pub fn State.has_platforms(self, station: Str, platforms: [Platform]) -> Bool {
  @stations.get(station) is some(found) and platforms.all(platform => found.platforms.has(platform))
}

// What's sent to a mistyped platform would be shown nowhere, so it's refused.
pub fn State.check_platforms(self, station: Str, platforms: [Platform]) {
  if not @has_platforms(station, platforms) {
    fail error.bad_request("There's no such platform at that station.", code: "unknown_platform")
  }
}

pub fn State.has_platforms_in_use(self, station: Str) -> Bool {
  if not @has_platforms(station, @suspended_at(station)) { return false }

  for row in @departures.all().under(station) {
    if not @has_platforms(station, [row.value().details.platform]) { return false }
  }

  for row in @displays.all().under(station) {
    if not @has_platforms(station, row.value().setup.platforms) { return false }
  }

  @notices.all_with_key(it => it.station, station).values().all(notice => {
    notice.details.places.all(place => {
      place.station != station or @has_platforms(station, place.platforms)
    })
  })
}
