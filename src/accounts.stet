// The enrolled reviewers, and the secrets that they sign in with.
import codec
import sha256
import server/store
import ./names { Name }
import ./rejection { Rejection }

// A secret's hash. Secrets are random and never saved, so a copy of the data can't sign anyone in.
pub type Fingerprint = [u8; 32]

data Account { fingerprint: Fingerprint }
data AccountIndexes { fingerprint: store.Index<Fingerprint> }

AccountIndexes is store.Indexes<Name, Account> {
  fn add_keys(edit self, _name: Name, account: Account) {
    @fingerprint.add_unique(account.fingerprint)
  }
}

pub type Accounts {
  rows: store.Table<Name, Account, store.InMemory, AccountIndexes> = store.Table(),
}

pub Accounts is store.Tables

pub fn Accounts.new() -> Accounts { Accounts {} }

pub fn new_secret() -> Text {
  claim any Random.bytes(size) returned drawn { size == 16 and result == codec.hex(drawn) }

  codec.hex(Random.bytes(16))
}

pub fn fingerprint_of(secret: Str) -> Fingerprint { sha256.sha256(secret) }

// Whether that's the hash of the reviewer's current secret.
pub spec fn Accounts.has_secret(self, name: Name, fingerprint: Fingerprint) -> Bool {
  @rows.row(name)?.fingerprint == fingerprint
}

pub fn Accounts.row_count(self) -> Int { @rows.size() }

pub fn Accounts.check_enrolled(self, name: Name) {
  if not @rows.has(name) { fail Rejection.missing }
}

pub fn Accounts.enroll(edit self, name: Name, fingerprint: Fingerprint) {
  // Enrolling can't take over an account.
  claim succeeds == ((old @rows).row(name) is none)
  claim if succeeds {
    @has_secret(name, fingerprint) and @rows.differs_only_at(old @rows, name)
  }

  if @rows.has(name) { fail Rejection.exists }
  @rows.insert(name, Account { fingerprint })
}

pub fn Accounts.replace_secret(edit self, name: Name, fingerprint: Fingerprint) {
  claim succeeds == ((old @rows).row(name) is not none)
  claim if succeeds {
    @has_secret(name, fingerprint) and @rows.differs_only_at(old @rows, name)
  }

  @check_enrolled(name)
  @rows.put(name, Account { fingerprint })
}

fn Accounts.owner_of(self, fingerprint: Fingerprint) -> Name? {
  (name, _) = try @rows.find(it => it.fingerprint, fingerprint)
  name
}

pub fn Accounts.identify(self, fingerprint: Fingerprint) -> Name {
  // A secret only ever acts as the reviewer whose current secret it is.
  claim if succeeds { @has_secret(result, fingerprint) } else { fails :denied }

  // A current secret always works.
  claim every name: Name {
    if @has_secret(name, fingerprint) { succeeds and result == name }
  }

  @owner_of(fingerprint) else fail Rejection.denied
}
