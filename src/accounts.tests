test "only a reviewer's latest secret identifies them" {
  var accounts = Accounts()
  accounts.enroll("ann", fingerprint_of("first"))
  accounts.enroll("bob", fingerprint_of("other"))
  expect accounts.identify(fingerprint_of("first")) == "ann"
  expect accounts.identify(fingerprint_of("")) fails :denied

  accounts.replace_secret("ann", fingerprint_of("second"))
  expect accounts.identify(fingerprint_of("first")) fails :denied
  expect accounts.identify(fingerprint_of("second")) == "ann"
  expect accounts.identify(fingerprint_of("other")) == "bob"
}

// The claims take fingerprint_of as it is. A weaker hash would let other secrets in, and any other
// hash would lock out those who are already enrolled. This value came from sha256sum.
test "a fingerprint is the SHA-256 of the whole secret" {
  expect codec.hex(fingerprint_of("0123456789abcdef0123456789abcdef"))
    == "3eb1bd439947eb762998e566ccc2e099c791118b2f40579cc4f7da2b5061b7f9"
}
