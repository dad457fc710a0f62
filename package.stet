stet 55 sha384:26ddffcae810c9e652173bd82c143449b901fbec22662ef3d37be99e9c436ea6b13803723d2f2c6d0cbd96cded67af8a

// All that this program may access. If its code needs more, stet check says what to add.
limits src/main.stet
  may listen on $--listen
  may read $BACKUP_SENT, $--tokens
  may edit $--data
  nobody may use saved_state.Tx.skip_proof

  // Only a workstation's own command breaks its silence or says that it's ready, and only an
  // operator's order retires it.
  only src/commands may use src/workstations.hear_from, src/workstations.end_recovery
  only src/orders may use src/workstations.retire, src/deletion.stet
  only src/main may use src/workstations.begin_recovery, src/ids.renew_all
  only src/talk may use src/commands.run, src/orders.run

  // These would let a change return, and be answered with OK, without being saved.
  nobody may use saved_state.Tx.rollback, saved_state.Tx.dry_run
