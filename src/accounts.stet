// The enrolled reviewers, and the secrets that they sign in with.
import codec
import sha256
import server/store
import ./names { Name }
import ./rejection { Rejection }

// A secret's hash. Secrets are random and never saved, so a copy of the data can't sign anyone in.
pub type Fingerprint = [u8; 32]

data Account { fingerprint: Fingerprint }

pub type Accounts { rows: store.Table<Name, Account> = store.Table() }
pub Accounts is store.Tables

pub fn Accounts.new() -> Accounts { Accounts {} }

pub fn new_secret() -> Text { codec.hex(Random.bytes(16)) }

pub fn fingerprint_of(secret: Str) -> Fingerprint { sha256.sha256(secret) }

pub fn Accounts.enroll(edit self, name: Name, fingerprint: Fingerprint) {
  if @rows.has(name) { fail Rejection.exists }
  @rows.insert(name, Account { fingerprint })
}
