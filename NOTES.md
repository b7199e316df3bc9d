# Notes

## Open questions
- Should a department be able to take addresses under another's path? Today it can. Art's webmaster
  can use the pattern `/physics/{title}` to take `/physics/admissions`, and Physics's own page then gets
  `admissions-2` for good, even if an admin removes Art's. The alternative is to let only an admin set
  a pattern that starts with `/`.
- Should one account's use be limited? Today staff are trusted. A rename adds an address for each
  record below it, for good, so 55 renames above 10,000 of the longest addresses fill 2 GB. A pattern
  that repeats a long Arabic title can take 1 ms a record, while other writers wait. The alternative
  is a quota for each department, which could also refuse an honest rename.
- Does a merge of some 400,000 records have to work while people are editing? Today the store drops
  a change that keeps another writer waiting for 10 s. The alternatives are to shut editors out
  meanwhile, or to move records in batches, so that a merge is no longer all or nothing.
- Should an admin be removable? Today none is. Starting with a new `ADMIN_NAME` adds another, but one
  who has left keeps their access. The alternative is to let any admin remove another.
- Should a path with a doubled slash count as a spelling of an address? Today it doesn't. The server
  library answers `/physics//optics` with a 308 to `/physics/optics`, so if that's an old address, the
  visitor needs a second redirect. The service never gives out such a path. The alternative is to
  look such paths up before the library's own checks, in an `http.Order`.

## Rules that must always hold
1. Every live record has exactly one current address, which no other record has.
2. A link that once worked keeps working. It reaches its record in at most one redirect, or says that
   the record was removed.
3. An address is never handed to an unrelated record. Only a merge of two open departments makes two
   records related, by giving a department's addresses to the one that it joins. A new record with a
   removed one's name is unrelated.
4. When two records want the same address, the one that holds it or once did keeps it, even if the
   other is higher in the tree.
5. A pattern change or a merge moves exactly the addresses that its preview listed, and a preview
   changes nothing.
6. Nobody but an admin changes the records, addresses, types or staff of a department that isn't
   theirs.
7. When one change has several records want a free address, this order decides who gets it and who
   gets each number: the one with fewer records above it, whatever their types and departments, then
   the lowest number from an earlier clash, and then the oldest. In a merge, the remaining
   department's own records all choose first.
8. Every live record is at the address that its pattern gives, or if that's another's, at the first
   number that isn't.
9. Every record is in the department at the top of its tree, and a live one's parent is live. A record
   keeps its type for good.

## Other rules
- A department's webmasters define its own content types. An admin defines those that every
  department shares, and is the only one who creates or merges departments.
- There's one set of addresses, and a department's pattern may give addresses under another's path.
- Every live record is public, with all of its fields. There are no drafts. Any member can still
  read a removed record, whatever its department.
- A field's value is text. In an address it's in lower case, with hyphens between its words, and is
  cut to 80 characters, between words if it can be. Only its first 1,000 bytes are read. The letters
  a to z lose their accents, and other letters, such as ø and ł, and other scripts are kept.
- A segment with no letters or digits is left out of an address, unless it's the last, which becomes
  `untitled`.
- A path in capitals or with a final slash gets one redirect to the current address. A redirect keeps
  the query. Nothing that a visitor gets may be reused from a cache unchecked, since an address can
  become current again.
- A department's own record is edited by its webmasters, and removed or restored by an admin.
- Moving a record takes all that's below it, and needs a seat in both departments. A live record
  can't leave the department that owns its type, and a removed one can't be restored outside it.
- A record can't be removed while live ones are under it, or edited while it's removed. Restoring it
  needs a live parent, and derives its address afresh.
- A merge can't be undone. The records, types and staff go to the department that remains. Someone
  who was in both keeps their higher role.
- A type is never deleted, and only gains optional fields and parents. A department's type can't have
  another department's as a parent.
- Nobody signs up. An admin adds people, whose names can't have an @, and replaces a forgotten
  password by removing the person and adding them again.
- Sizes: a request's body is at most 256 KiB, a value 64 KiB, a removal's note 1,000 bytes and a
  pattern 300. A type has at most 100 fields and 100 parents. A change that would make an address
  longer than 2,000 bytes, before any number, is refused.
