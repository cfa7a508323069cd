// A version names what some pages say. It stays the same when just their expiry is renewed.
import codec
import json { Json }
import sha256
import ./cells { Grid }
import ./page { Page }

pub type Version = Text where it.size == 32, "must be a cycle's version"

// The grid counts too, since the fallbacks depend on it.
pub data Content { grid: Grid, pages: List<Page> }
pub Content is Json

pub fn Content.version(self) -> Version {
  claim codec.hex_decoded(result) == some(fingerprint(json.encode(self)))

  codec.hex(sha256.sha256(json.encode(self))[..16])
}

spec fn fingerprint(text: [u8]) -> [u8] { sha256.sha256_of(text)[..16] }

// Whether two texts differ, and yet their SHA-256 hashes begin with the same 128 bits. Finding such
// a pair would take some 2^64 tries.
spec fn collide(first: [u8], second: [u8]) -> Bool {
  first != second and fingerprint(first) == fingerprint(second)
}

// Short of a collision, two versions are the same just if their contents are.
pub proof fn versions_tell_contents_apart(a: Content, b: Content) {
  claim if a == b { a.version() == b.version() }

  // The reason is that all of a content can be read back from the text that's hashed.
  claim if a.version() == b.version() and not collide(json.encode(a), json.encode(b)) {
    json.try_decode<Content>(json.encode(a)) == a and a == b
  }
}
