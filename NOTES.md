# Notes

## Open questions
None.

## Rules that must always hold
1. Every live record has exactly one current address, which no other record has.
2. A link that once worked keeps working. It reaches its record in at most one redirect, or says that
   the record was removed.
3. An address is never handed to an unrelated record. Only a merge of two open departments makes two
   records related, by giving a department's addresses to the one that it joins. A new record with a
   removed one's name is unrelated.
4. When two records want the same address, the one that holds it or once did keeps it, even if the
   other is higher in the tree.
5. A pattern change or a merge moves exactly the addresses that its preview listed, and a preview
   changes nothing.
6. Nobody but an admin changes the records, addresses, types or staff of a department that isn't
   theirs.
7. When one change has several records want a free address, this order decides who gets it and who
   gets each number: the one with fewer records above it, whatever their types and departments, then
   the lowest number from an earlier clash, and then the oldest. In a merge, the remaining
   department's own records all choose first.
8. Every live record is at the address that its pattern gives, or if that's another's, at the first
   number that isn't.
9. Every record is in the department at the top of its tree, and a live one's parent is live. A record
   keeps its type for good.
10. Nobody but an admin gives a type a pattern that starts with `/`.
11. Removing people never leaves the service without an admin, even when two admins remove each other
    at the same moment.
12. An import adds exactly the links that its preview called `new`, each for the record listed, or adds
    nothing.
13. An import moves no record, and never changes where an existing address leads.
14. Nobody but an admin brings in a link outside their own department's paths.
15. A visitor who adds an index name to an address is redirected once at most.
16. A visit changes nothing.
17. Nobody but an admin moves a department to an address that wasn't already its own.
18. Visitors see the note that a record's latest removal or correction gave, and a correction changes
    nothing else.

## Other rules
- A department's webmasters define its own content types. An admin defines those that every
  department shares, and is the only one who creates or merges departments.
- There's one set of addresses, and a pattern that starts with `/` may give addresses under any
  department's path. A webmaster who defines a type with one, previews one or confirms one gets 403
  `not_allowed`, even with an admin's token, for their own path, or if the type already has it.
- A type that has such a pattern keeps it, whoever set it, and its records are edited like any others.
  Its webmasters may add fields and parents, and change to a pattern that doesn't start with `/`.
- Every live record is public, with all of its fields. There are no drafts. Any member can still
  read a removed record, whatever its department.
- A field's value is text. In an address it's in lower case, with hyphens between its words, and is
  cut to 80 characters, at its last gap if it has one, however early. Only its first 1,000 bytes are
  read. The letters a to z lose their accents, and other letters, such as ø and ł, and other scripts
  are kept.
- That spelling is fixed, since a change would move saved addresses. So `ς` becomes `σ`, `ı` isn't `i`,
  and `〇` is a gap between words.
- A pattern's words may also have digits and letters with no case, in any script. They aren't cut to
  80 characters.
- A segment with no letters or digits is left out of an address, unless it's the last, which becomes
  `untitled`.
- A path in capitals or with a final slash gets one redirect to the current address. A redirect keeps
  the query. Nothing that a visitor gets may be reused from a cache unchecked, since an address can
  become current again.
- A path with a doubled slash isn't an address or a spelling of one. It gets a 308 to the path with
  single slashes, and so may take a second redirect, even if it ends in an index name.
- A link that's brought in is an old address like any other, though its record never lived there.
  Another record that wants it gets a number. It covers that one path, and nothing below it but the
  index names.
- A link that ends in an index name leads to its own record, whoever has the path before the name, or
  gets it later or in the same import. A visitor may add an index name to that link too.
- A row that would be `new` is `taken` if its `from` already leads visitors to another record by an
  index name. If it leads them to the row's own record, it's still `new`.
- A link is kept in the spelling that a visitor's path is looked up by. So its lower case is Unicode's
  case folding, in which `/Straße` is `/strasse`. Its accents and punctuation stay, and `+` isn't a space.
  One with an iota subscript and a further mark may get 404 with those marks in another order.
- A path gets a visitor 400, and so is malformed in an import, if it has a bad escape, `%2F`, an ASCII
  control character, bytes that aren't UTF-8, a plain `\`, a plain `;` before a later slash, or `.` or
  `..` as a whole part, where a part ends at `/`, `\` or `;`. So before an index name, a link's `;` has
  to be written `%3B`.
- A webmaster brings in a link for a record of their department if the longest department's address
  that it lies below is that department's. Only a department's own record's addresses count, and not
  its pages'. A closed department's still do, and its webmasters may still bring in its links.
- Someone who may not import gets 403 even if their list would get 400.
- An import's token stands for its rows as they were written, and their results. It works for anyone
  whose own preview would give the same. An import with no `new` row succeeds, and adds nothing.
- A department's own record is edited by its webmasters, and removed or restored by an admin.
- Moving a record takes all that's below it, and needs a seat in both departments. A live record
  can't leave the department that owns its type, and a removed one can't be restored outside it.
- A record can't be removed while live ones are under it, or edited while it's removed. Restoring it
  needs a live parent, and derives its address afresh.
- A removal's body is JSON, and a `note` of null in it gets 400. `?note=` gives an empty note, and so
  gets 400 if the body has a note too.
- A merge can't be undone. The records, types and staff go to the department that remains. Someone
  who was in both keeps their higher role.
- A merge is all or nothing. One of some 400,000 records is made when nobody else is editing or
  logging in.
- A type is never deleted, and only gains optional fields and parents. A department's type can't have
  another department's as a parent.
- Nobody signs up. An admin adds people, whose names can't have an @, and replaces a forgotten
  password by removing the person and adding them again.
- Any admin may remove another, but gets 403 for their own account. A removed person's sessions end at
  once, they can't log in, and their seats go. What they made stays.
- An admin is only added by starting with a new `ADMIN_NAME`. A restart doesn't bring a removed one
  back, and a person who's later added under that name is an ordinary member.
- Staff are trusted, and there are no quotas.
- Sizes: a request's body is at most 256 KiB, a value 64 KiB, a removal's note 1,000 bytes and a
  pattern 300. A type has at most 100 fields and 100 parents. A change that would make an address
  longer than 2,000 bytes, before any number, is refused. An import has 1 to 2,000 rows, and a link is
  at most 2,000 bytes as it's kept.
