# Notes

## Open questions
- Who can declare a handoff that nobody has a record of? Rule 16 can't hold if the handoff came after the backup, its recipient was never told, and its sender is gone for good. The steps cover a sender that was retired before the restore, by a listing that the operator saves then. To cover one that's lost together with the server's data would take a second copy of each change.

## Rules that must always hold
1. An asset is never listed for deletion while a workstation or an unfinished handoff can reach it.
2. A late release never cancels a newer reference. So no id is given twice, even after its reference has ended, and `WRAP` never ends a hold that was taken after the one that it names.
3. A silent workstation keeps its references until an operator retires it.
4. Every asset that nobody can reach is listed, even in a group whose members refer only to each other, unless a workstation is recovering.
5. The chain that's shown for an asset is really there, from a workstation or a handoff to that asset.
6. Once an operator has been told to remove a file, nobody can start to depend on it.
7. What the server has answered with OK survives a crash or a power cut.
8. After a start with `--restored`, no reply offers an asset for deletion until every workstation that was then recovering has sent `READY` or been retired.
9. Sending `READY` never ends or changes a reference or a link. A start with `--restored` changes only their ids, and an ordinary start changes nothing about them.
10. `SWEEP` never condemns an asset that's outside its folder, that's in use, or that an asset left in the catalog leads to. It condemns all the others.
11. `KEEPS workstation` names exactly the assets that retiring it at that moment would add to `UNUSED`.
12. A total counts each of its assets once, however many references or links reach it, and no size affects what can be deleted.
13. `WRAP` ends only its caller's own holds, and only on assets in its folder.
14. `WRAP`'s count is exactly the number of holds that it ended, and a rejected `WRAP` ends none.
15. No request with an id from before a start with `--restored` ends or changes a reference or a link after it.
16. If everyone follows README.md's steps of a restore, nothing that a workstation uses or an unfinished handoff reaches is offered for deletion.
17. No request raises a count above its quota, or above twice that if its caller is recovering.

After a restore, rules 1 to 14 go by the restored data and what's declared after it. The server keeps no record outside the data folder.

## Other rules
- Any workstation may register any name. So one could have a file listed that the server never tracked, by registering and releasing its name.
- A sender can't take a handoff back. Only the recipient can finish it, or an operator by retiring the recipient. It outlasts the sender's retirement.
- An unused asset may be picked up, until it's condemned.
- A handoff to a recipient that's at its quota of references is refused at `PASS`, and never at `CONFIRM`.
- Retirement is final, so a workstation can only come back under another name.
- The server removes no files.
- `CONDEMN` is all or nothing, with the limit that README.md gives.
- `FORGET` takes no id.
- Names are compared byte for byte, so on a disk that ignores case, workstations have to agree on one spelling.
- A link describes its source's file, and belongs to no workstation. It outlasts the retirement of the one that made it, and any that holds the source may remove it.
- Declaring a link again gives it a new id, and the old one becomes stale.
- A handoff keeps its asset alive, but its recipient has to confirm it before passing it on, changing its links or releasing it.
- A workstation may pass an asset to itself, as from one of its programs to another.
- Confirming a handoff or retiring a workstation a second time succeeds, and changes no reference.
- For `WRAP`, a hold that came by a handoff was taken at its first `CONFIRM`, though its id dates from the `PASS`. Releases from before `WRAP` didn't record that moment, so a handoff that was confirmed under one counts from its `PASS`.
- Condemning can't be undone. To keep the file, forget the asset, and register it and its links again.
- During a recovery, `WHY` on a condemned name still gets `ERR condemned`.
- A listing shows one moment's saved state. Four are served at a time, and one for each address. A query that waits 30 seconds for its turn gets `ERR busy`.
- `SWEEP` is an order, so like `CONDEMN` it waits for other changes, and not for a listing's turn.
- A size may have leading zeros, which count toward its 15 digits and aren't shown.
- An order that's carried out is logged with its operator's name.
