stet 55 sha384:26ddffcae810c9e652173bd82c143449b901fbec22662ef3d37be99e9c436ea6b13803723d2f2c6d0cbd96cded67af8a

// All that this program may access. If its code needs more, stet check says what to add.
limits src/main.stet
  may listen on ($HOST or 127.0.0.1):($PORT or 8080)
  may read $BACKUP_SENT
  // `including` lets an operator link a subfolder to another disk, which they name in MORE_DATA.
  may edit ($DATA or data) including $MORE_DATA

  // A witness's routes can't reach a table or another account.
  only src/tables may use src/access.official, src/access.astronomer_in
  only src/interpretations, src/reports, src/rulings may use src/access.committee, src/access.committee_in
  only src/witnesses may use src/access.witness, src/access.witness_in
  nobody may use saved_state.Tx.skip_proof
