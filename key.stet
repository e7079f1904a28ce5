// The secret that tags are made with. This is the only module that can see its bytes.
import siphash

const key_size = 16

sealed Hidden

// A key can't be printed, logged, compared or encoded, and nothing gives its bytes back.
pub type Key { bytes: Hidden<[u8; key_size]> }

pub data WrongKeySize { size: Size }

WrongKeySize is Shown {
  fn text(self) -> Text { "a key has {key_size} bytes, but this one has {@size}" }
}

// Makes a key from 16 secret, random bytes.
pub fn Key.new(bytes: [u8]) -> Key fails WrongKeySize {
  claim fails == (bytes.size != 16)
  claim if bytes.size != 16 { fails WrongKeySize { size: bytes.size } }
  claim never panics

  if bytes.size != key_size { fail WrongKeySize { size: bytes.size } }
  var own = [u8(0); key_size]
  own.copy_from(bytes)
  Key { bytes: Hidden(own) }
}

// Returns SipHash-2-4 of the message. It isn't a method, since the package's users could then call
// it, and tag anything.
pub fn keyed_hash(key: Key, message: [u8]) -> u64 { siphash.siphash(reveal key.bytes, message) }

// Every bit of the secret counts, and the key goes into a tag only as SipHash's key.
pub proof fn hash_is_siphash_under_the_given_bytes(bytes: [u8], message: [u8]) {
  require bytes.size == 16

  claim keyed_hash(Key.new(bytes), message) == siphash.siphash_spec(bytes, message, 2, 4)
}
