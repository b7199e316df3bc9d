# Notes

## Rules that must always hold
1. Every live record has exactly one current address, which no other record has. It's the one that its
   pattern gives, or if that's another's, the first numbered one that isn't.
2. A link that once worked keeps working, with or without an index name. It reaches its record in at
   most one redirect, or says that the record was removed.
3. An address is never handed to an unrelated record. The one that holds it or once did keeps it, even
   if another that wants it is higher in the tree, or has a removed one's name. Only a merge of two open
   departments makes two records related, by giving a department's addresses to the one that it joins.
4. When one change has several records want a free address, this order decides who gets it and who
   gets each number: the one with fewer records above it, whatever their types and departments, then
   the lowest number from an earlier clash, and then the oldest. In a merge, the remaining
   department's own records all choose first.
5. A change that needs a preview does exactly what its preview listed, or does nothing. So a pattern
   change or a merge moves just those addresses. An import adds just the `new` links, each for the
   record listed. It moves no record, and never changes where an existing address leads.
6. A visit or a preview changes nothing.
7. Every record is in the department at the top of its tree, and a live one's parent is live. A record
   keeps its type for good.
8. Nobody but an admin reaches outside their own department. So nobody else changes another's records,
   addresses, types or staff, gives a type a pattern that starts with `/`, brings in a link outside
   their department's paths, or moves a department to an address that wasn't already its own.
9. Removing people never leaves the service without an admin, even when two admins remove each other
   at the same moment.
10. Visitors see the note that a record's latest removal or correction gave, and a correction changes
    nothing else.

## Other rules

### How an address is spelled
- A field's value is text. In an address it's in lower case, with hyphens between its words, and is
  cut to 80 characters, at its last gap if it has one, however early. Only its first 1,000 bytes are
  read.
- The letters a to z lose their accents, and other letters, such as ø and ł, and other scripts are
  kept. `ς` becomes `σ`, `ı` isn't `i`, and `〇` is a gap between words.
- A pattern's words may have digits and letters with no case, in any script. They aren't cut to 80
  characters.
- A segment with no letters or digits is left out of an address, unless it's the last, which becomes
  `untitled`.

### Visits
- A path in capitals or with a final slash gets one redirect to the current address. A redirect keeps
  the query.
- Nothing that a visitor gets may be reused from a cache unchecked, since an address can become current
  again.
- A path with a doubled slash isn't an address or a spelling of one. It gets a 308 to the path with
  single slashes, and so may take a second redirect, even if it ends in an index name.
- A path gets a visitor 400 if it has a bad escape, `%2F`, an ASCII control character, bytes that aren't
  UTF-8, a plain `\`, a plain `;` before a later slash, or `.` or `..` as a whole part, where a part ends
  at `/`, `\` or `;`.

### Records and departments
- Every live record is public, with all of its fields. There are no drafts. Any member can still
  read a removed record, whatever its department.
- Moving a record takes all that's below it, and needs a seat in both departments. A live record
  can't leave the department that owns its type, and a removed one can't be restored outside it.
- A record can't be removed while live ones are under it, or edited while it's removed. Restoring it
  needs a live parent, and derives its address afresh.
- Someone who was on the staff of both departments in a merge keeps their higher role.

### Types
- A type is never deleted, and only gains optional fields and parents. A department's type can't have
  another department's as a parent.
- A pattern that starts with `/` may give addresses under any department's path. A webmaster is refused
  one even with an admin's token, for their own path, or if the type already has it. They may still
  extend such a type, or change it to a pattern that doesn't start with `/`.

### Imports
- A link covers its one path, and nothing below it but the index names.
- A link that ends in an index name leads to its own record, whoever has the path before the name, or
  gets it later or in the same import. A visitor may add an index name to that link too.
- A row is still `new` if its `from` already leads visitors to its own record by an index name.
- A link's lower case is Unicode's case folding, in which `/Straße` is `/strasse`. Its accents and
  punctuation stay, and `+` isn't a space. One with an iota subscript and a further mark may get 404
  with those marks in another order.
- The addresses of a department's pages don't count among those that its webmasters may add links below.
  A closed department's own still do, and its webmasters may still bring in its links.
- Someone who may not import gets 403 even if their list would get 400.
- An import's token stands for its rows as they were written, and their results. It works for anyone
  whose own preview would give the same. An import with no `new` row succeeds, and adds nothing.

### People and limits
- A person's name can't have an @. An admin replaces a forgotten password by removing the person and
  adding them again.
- Staff are trusted, and there are no quotas.
- A request's body is at most 256 KiB, a value 64 KiB, a removal's note 1,000 bytes and a pattern 300.
  A type has at most 100 fields and 100 parents. A change that would make an address longer than 2,000
  bytes, before any number, is refused.
