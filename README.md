# Blind reviewer discussion relay

A TCP server where a paper's reviewers talk under pseudonyms, once each has committed a report.
