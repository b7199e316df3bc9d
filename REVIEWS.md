# Reviews

No question below is still open. The owner had the first review's 1 changed, and the second's 1, 3, 4
and the patterns in its 5. The rest stay as built. README.md and NOTES.md have today's rules.

## 2027-01-08, of 4b0a5df

**No bug found.** Everything below was tried on the built server.

- 40 random histories of 250 steps by an admin, a webmaster and an editor, with clashing titles, moves,
  removals, pattern changes, 224 merges, imports and a `kill -9` in each. Every list of moves, and every
  address with and without `index.html`, agreed with a model that was written for this review.
- Odd paths, queries, links, notes and people's names. Some 18,000 characters in titles, each address
  then visited in capitals, decomposed, with a final slash and with an index name.
- A stranger, another department's webmaster, a write repeated 32 times, 300 records that race for one
  address, and two admins who remove each other.
- A kill during writes, which lost none that had been answered. Data reached through a link opens. A
  second server on the same data, or a log that's cut short, altered or missing, is refused at the start.
- Records of 6 MB. Renames, pattern changes and a merge of 100,000 records, half of one title, in 1 to
  5 s. A merge of 400,000 took 20 s alone, and got 503 with another writer waiting, as README.md says.

### Questions that the owner has since decided
None of these breaks a rule as NOTES.md words it. The worst is first.

1. **Should a webmaster be able to take others' paths by renaming their department?** It does the
   lasting harm for which patterns that start with `/` were kept to admins, with no admin or preview.
   Art's webmaster did each of these, and could then go back to the name Art:
   - Renamed it Chemistry. A later Chemistry department got `/chemistry-2`.
   - Renamed it News, while a shared type had `/news/{title}`, and brought in `/news/open-day` for Art.
     Physics's news item Open day then got `/news/open-day-2`.
   - Renamed it Dept, after an admin had given Physics `/dept/phys`. A link from `/dept/chem` went from
     `not_allowed` to `new`. One from `/dept/phys/staff` was still `not_allowed`, but a page with the
     pattern `{department}/phys/{title}` got that very address. Physics's own link from it is now
     `taken`, even for an admin.
2. **Should an import be able to claim a path that only works by an index name?** This is the open
   question in NOTES.md. `/physics/index.html` → `/physics/optics` is `taken`, and its visitors go to
   Physics. The ticket left imports as they were, so it would have been `new`. A department's address
   exists before any import, so README.md's advice to bring such a link in first can't be followed here.
3. **Should links in Latin-1 be brought in?** `/caf%E9`, as an old server may have written `/café`, is
   `malformed` and gets a visitor 400, so that link can't be saved.
4. **Should a link with a `;` take an index name or a final slash?** `/a;v2` is brought in and gets 301,
   but `/a;v2/index.html` and `/a;v2/` get 400. The ticket says "any address". `/a%3Bv2/index.html` works.
5. **Should these two letters be treated better?** The page Yazılım is at `/physics/yazılım`, but in
   capitals, `/physics/YAZILIM` gets 404, since case folding keeps `ı` and `i` apart. The page 二〇二五年
   (the year 2025) loses its zero, and is at `/physics/二-二五年`.

## 2027-01-08, of cde2c3a

**No bug found.** This review looked where the one above didn't, also on the built server.

- Visits by `HEAD` and HTTP/1.0, from another site, with stale credentials and with a query of 20,000
  bytes. The cache header on each kind of reply, `//evil.com`, and departments called Health or Metrics.
- An idempotency key used by another person, for another request and after a restart. Odd JSON. Paging
  through the longest addresses, and with another list's cursor. Sessions after a new password, and a
  removed person's name given to someone new.
- 27,000 titles, made of 144,000 different characters and of random runs of marks, each then visited in
  three spellings. 6,000 links of such runs, and odd patterns.
- A limit on the file's size, and one on memory. Each gave 507, kept serving visitors and lost nothing.
  Twelve kills during 13,000 large renames, enough to have the log rewritten, lost no address.
- With 400,000 records: lists, removing them all, five previews at once, and visits during a merge, which
  waited 0.4 s at most and saw only the address before or after it. A merge cut off by SIGTERM got 504,
  and after a restart the address that was watched hadn't moved.

### Questions that the owner has since decided
The worst is first.

1. **Should a new department take fields other than its name?** Add the field `code` to `department`, and
   give it the pattern `/{code}`. `POST /departments` refuses a `code`, so Chemistry starts at `/untitled`
   and Law at `/untitled-2`. Setting their codes moves them, but they keep those addresses for good.
2. **Should a login stop a large merge?** One of 400,000 records with long Russian titles took 15 s, with
   an editor reading all the while. When that editor only logged in, the login waited 10 s and the merge
   got 503. README.md says to merge "when nobody else is editing", but nobody may log in either.
3. **Should a removal's note be easier to get right?** `DELETE /records/:id` with the body
   `{"note": "Ended"}` gets 204 and drops the note without a word, since only `?note=` is read. A second
   `DELETE` to correct a note gets 409. The record has to be restored first, which makes it public again.
4. **Should an admin see a closed department's staff?** The list gets 409 `not_live`, though its
   webmasters still bring in links for good. So an admin can't find out who has that right.
5. **Should Greek keep its final sigma?** The page Σπουδές is at `/physics/σπουδέσ`, which is misspelled.
   The pattern `/σπουδές/{title}` gets 400, "can only have lower-case letters, digits and hyphens", though
   it has no others. So do `/straße/{title}` and `/é/{title}`. Much rarer: a link with an iota subscript
   and a further mark works as it was written, but can get 404 with those marks in Unicode's usual order.
6. **Should a long title with few spaces keep more of itself?** `2025`, a space and then 100 Chinese
   characters is at `/physics/2025`, since the cut goes back to the last space, however far that is.
