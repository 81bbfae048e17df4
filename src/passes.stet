// A pass is the secret that a guest, meaning a candidate or an interviewer, dials in with.
import codec
import sha256

// Only this is saved, so a copy of the data lets nobody dial in.
pub type PassHash = [u8; 32]

pub fn new_pass() -> Text { codec.hex(Random.bytes(16)) }

pub fn hash(pass: Str) -> PassHash { sha256.sha256(pass) }
