# Addresses that survive renaming

An HTTP service that derives an address for each of a university's records, and keeps every address
that was ever used leading to the right one.
