// A disruption notice, which may be for several stations.
import json { Json }
import ./departure { Time }
import ./station { Platforms, Slug }
import ./wording { Bilingual }

// With no platforms, it's the whole station.
pub data Place is Json { station: Slug, platforms: Platforms = [] }

pub type Places = List<Place>
  where 1 <= it.size <= 500 and Set.of(it.map(place => place.station)).size == it.size,
    "must be 1 to 500 stations, each listed once"

// All that a dispatcher may set.
pub data Details is Json {
  urgent: Bool,
  places: Frozen<Places>,  // Every poll copies its notices, and this can be 50,000 platforms.
  text: Bilingual,
  ends_at: Time? = none,  // With none, it stays until it's withdrawn.
}

// The details that a dispatcher changes. Each one that's given is replaced whole.
pub data Amendment {
  urgent: Bool? = none,
  places: Frozen<Places>? = none,
  text: Bilingual? = none,
  ends_at: Time?? = none,  // A null removes it.
}

pub Amendment is Json { null_is_none = false }

pub fn Amendment.applied_to(self, details: Details) -> Details {
  Details {
    urgent: @urgent else details.urgent,
    places: @places else details.places,
    text: @text else details.text,
    ends_at: @ends_at else details.ends_at,
  }
}

pub data Notice { details: Details }

pub fn Notice.is_in_force(self, now: Moment) -> Bool {
  claim result == not (@details.ends_at is some(end) and end <= now)

  if @details.ends_at is some(end) { now < end } else { true }
}
