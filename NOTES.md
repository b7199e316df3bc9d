# Notes

## Open questions
- **Is a webmaster the university's or a department's?** The spec reads both ways, so there are both.
  A department's webmasters define its own content types. An admin defines those that every
  department shares, and is the only one who creates or merges departments.
- **What is an "unrelated" record?** Every other record is, even a new one with a removed record's
  name. The one exception is a merge, which gives a department's addresses to the one that it joins.

## Rules that must always hold
1. Every live record has exactly one current address, which no other record has.
2. A link that once worked keeps working. It reaches its record in at most one redirect, or says that
   the record was removed.
3. An address is never handed to an unrelated record.
4. When two records want the same address, the one that already holds it keeps it.
5. A pattern change or a merge moves exactly the addresses that its preview listed, and a preview
   changes nothing.
6. Nobody but an admin changes the records, types or staff of a department that isn't theirs.
