# Notes

## Open questions
SPEC.md is silent on these. All but the first two have the answer that's least likely to lose a file.

- **What should happen after a backup is restored?** The server can't tell, and has lost the references and links that were made since. So it can list an asset that's in use, and nothing should be condemned until every workstation has declared its own again. The alternative is a mode that refuses `CONDEMN` until then.
- **May any workstation register any name?** Yes, so one could have a file listed that the server never tracked, by registering and releasing its name. The alternative is to limit each to its own folders.
- **May a sender take a handoff back?** No, because the colleague may have the reference already. Only the recipient can finish a handoff, or an operator by retiring the recipient. It outlasts the sender's retirement too.
- **May a workstation pick up an asset that's listed as unused?** Yes, so a list can go out of date. An operator therefore condemns an asset before removing its file. That checks it again, and refuses all later references to it.
- **May a handoff take its recipient over its quota of references?** No. It counts as one of them from the moment it's announced, so `PASS` is refused while the sender still has the asset. The alternative is to refuse `CONFIRM`, when the colleague may be using the file already.
- **Can a retired workstation come back?** Not under the same name, because it would believe in references that are gone.
- **Does the server remove files?** No. It says which can go, and never touches the studio's disks.

## Rules that must always hold
1. An asset is never listed for deletion while a workstation or an unfinished handoff can reach it.
2. A late release never cancels a newer reference. So no id is given twice, even after its reference has ended.
3. A silent workstation keeps its references until an operator retires it.
4. Every asset that nobody can reach is listed, even in a group whose members refer only to each other.
5. The chain that's shown for an asset is really there, from a workstation or a handoff to that asset.
6. Once an operator has been told to remove a file, nobody can start to depend on it.
7. What the server has answered with OK survives a crash or a power cut.

## Other rules
- Names are compared byte for byte, so on a disk that ignores case, workstations have to agree on one spelling.
- A link describes its source's file, and belongs to no workstation. It outlasts the retirement of the one that made it, and any that holds the source may remove it.
- Declaring a link again gives it a new id, and the old one becomes stale.
- A handoff keeps its asset alive, but its recipient has to confirm it before passing it on, changing its links or releasing it.
- A workstation may pass an asset to itself, as from one of its programs to another.
- Confirming a handoff or retiring a workstation a second time succeeds, and changes no reference.
- Condemning can't be undone. To keep the file, forget the asset, and register it and its links again.
- A listing shows one moment's saved state. Four are served at a time, and one for each address. A query that waits 30 seconds for its turn gets `ERR busy`.
- An order that's carried out is logged with its operator's name.
