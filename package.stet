stet 55 sha384:26ddffcae810c9e652173bd82c143449b901fbec22662ef3d37be99e9c436ea6b13803723d2f2c6d0cbd96cded67af8a

// All that this program may access. If its code needs more, stet check says what to add.
limits src/main.stet
  may listen on ($HOST or 127.0.0.1):($PORT or 8080)
  may read $BACKUP_SENT
  // `including` lets an operator link a subfolder to another disk, which they name in MORE_DATA.
  may edit ($DATA or data) including $MORE_DATA

  // These may move many addresses, so no route can reach them without a preview.
  only src/bulk_moves may use src/content_types.set_pattern, src/departments.merge

  // Nor can a route put such a change together from its parts.
  only src/content_types, src/departments, src/records may use src/derive.stet
  only src/derive may use src/addresses.Book.place
  only src/departments may use src/addresses.Book.merge
  only src/records may use src/addresses.Book.remove
  only src/links may use src/addresses.Book.add_link

  // This saves a record without checking it, so no route may call it.
  only src/departments, src/records may use src/records.insert

  // Each of these could remove the last admin, so access.stet first tests that one remains.
  only src/access may use members.allowed_by_app
  nobody may use members.as_self, members.delete_account

  nobody may use saved_state.Tx.skip_proof
