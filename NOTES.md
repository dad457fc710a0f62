# Notes

## Open questions
SPEC.md is silent on these. Each has the answer that's least likely to lose a file.

- **May a sender take a handoff back?** No, because the colleague may have the reference already. Only the recipient can finish a handoff, or an operator by retiring the recipient. It outlasts the sender's retirement too.
- **May a workstation pick up an asset that's listed as unused?** Yes, so a list can go out of date. An operator therefore condemns an asset before removing its file. That checks it again, and refuses all later references to it.
- **Can a retired workstation come back?** Not under the same name, because it would believe in references that are gone.
- **Does the server remove files?** No. It says which can go, and never touches the studio's disks.

## Rules that must always hold
1. An asset is never listed for deletion while a workstation or an unfinished handoff can reach it.
2. A late release never cancels a newer reference.
3. A silent workstation keeps its references until an operator retires it.
4. Every asset that nobody can reach is listed, even in a group whose members refer only to each other.
5. The chain that's shown for an asset is really there, from a workstation or a handoff to that asset.
6. Once an operator has been told to remove a file, nobody can start to depend on it.
7. What the server has answered with OK survives a crash or a power cut.
