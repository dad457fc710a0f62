# Notes

## Rules that must always hold
1. An asset is never listed for deletion while a workstation or an unfinished handoff can reach it.
2. A late release never cancels a newer reference. So no id is given twice, even after its reference has ended, and `WRAP` never ends a hold that was taken after the one that it names.
3. A silent workstation keeps its references until an operator retires it.
4. Every asset that nobody can reach is listed, even in a group whose members refer only to each other, unless a workstation is recovering.
5. The chain that's shown for an asset is really there, from a workstation or a handoff to that asset.
6. Once an operator has been told to remove a file, nobody can start to depend on it.
7. What the server has answered with OK survives a crash or a power cut.
8. After a start with `--restored`, no reply offers an asset for deletion until every workstation that was then recovering has sent `READY` or been retired.
9. Sending `READY` never ends or changes a reference or a link.
10. `SWEEP` never condemns an asset that's outside its folder, that's in use, or that an asset left in the catalog leads to. It condemns all the others.
11. `KEEPS workstation` names exactly the assets that retiring it at that moment would add to `UNUSED`.
12. A total counts each of its assets once, however many references or links reach it, and no size affects what can be deleted.
13. `WRAP` ends only its caller's own holds, and only on assets in its folder. Its count is exactly the number that it ended, and a rejected one ends none.
14. No request raises a count above its quota, or above twice that if its caller is recovering.
15. No start changes a reference or a link, except that one with `--restored` gives them all new ids. After that, no request with an earlier id ends or changes one.
16. If everyone follows README.md's steps of a restore, nothing that a workstation uses or an unfinished handoff reaches is offered for deletion. The limit is a handoff that nobody has a record of, which can't be brought back: one from after the backup, whose recipient was never told, and whose sender is gone with no listing saved.

After a restore, rules 1 to 13 go by the restored data and what's declared after it. The server keeps no record outside the data folder, and no second copy is wanted.

## Other rules
- Any workstation may register any name. So one could have a file listed that the server never tracked, by registering and releasing its name.
- Names are compared byte for byte, so on a disk that ignores case, workstations have to agree on one spelling.
- A size may have leading zeros, which count toward its 15 digits and aren't shown.
- A sender can't take a handoff back. Only the recipient can finish it, or an operator by retiring the recipient. It outlasts the sender's retirement.
- A handoff's recipient has to confirm it before passing the asset on, changing its links or releasing it.
- A handoff to a recipient that's at its quota of references is refused at `PASS`, and never at `CONFIRM`.
- A workstation may pass an asset to itself, as from one of its programs to another.
- Confirming a handoff or retiring a workstation a second time succeeds, and changes no reference.
- A link describes its source's file, and belongs to no workstation. It outlasts the retirement of the one that made it, and any that holds the source may remove it.
- Declaring a link again gives it a new id, and the old one becomes stale.
- Condemning is all or nothing, and can't be undone. To keep the file, forget the asset, and register it and its links again.
- A listing shows one moment's saved state. Four are served at a time, and one for each address. A query that waits 30 seconds for its turn gets `ERR busy`. `CONDEMN` and `SWEEP` wait for other changes instead.
- An order that's carried out is logged with its operator's name.
