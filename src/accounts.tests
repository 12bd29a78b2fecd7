test "only a reviewer's latest secret identifies them" {
  var accounts = Accounts()
  accounts.enroll("ann", fingerprint_of("first"))
  accounts.enroll("bob", fingerprint_of("other"))
  expect accounts.identify(fingerprint_of("first")) == "ann"
  expect accounts.identify(fingerprint_of("")) fails :denied

  accounts.replace_secret("ann", fingerprint_of("second"))
  expect accounts.identify(fingerprint_of("first")) fails :denied
  expect accounts.identify(fingerprint_of("second")) == "ann"
  expect accounts.identify(fingerprint_of("other")) == "bob"
}
