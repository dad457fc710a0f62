# Studio Asset Reference Keeper
The keeper is a server that tells a stop-motion studio which of its files are safe to delete. The studio's disks fill up with frames and set scans, but a file that one workstation has finished with may still be used by a scene on another, or be on its way to a colleague.

So workstations tell the keeper about each file, which it calls an *asset*. A workstation takes a *hold* on an asset that it's using, announces a *handoff* when it passes one to a colleague, and declares a *link* when one asset uses another. Holds and unfinished handoffs are *references*, and an asset is *unused* when no reference reaches it, directly or through links.

The keeper removes no files. An operator first *condemns* an unused asset, so that nobody can start to use it again, and then removes the file.

## Try it
Build the server with `stet build`. Then paste these blocks into one bash shell, starting at the top of the project.

The first block starts the server in a scratch folder. The tokens file gives each caller a name, a role (0 for a workstation, 1 for an operator) and a random token.

```bash
keeper=$PWD/tmp/main
cd "$(mktemp -d)"
for caller in 'ann 0' 'bo 0' 'operator 1'; do
  echo "$caller $(od -An -N16 -tx1 /dev/urandom | tr -d ' ')"
done > tokens
"$keeper" --listen 127.0.0.1:7400 --data data --tokens tokens > log 2>&1 &
while kill -0 $! && ! grep -qs 'listening on' log; do sleep 0.1; done
```

The protocol is lines of text over TCP. This function connects, signs in as a caller, sends one request and prints the reply.

```bash
send() (
  exec 3<>/dev/tcp/127.0.0.1/7400
  echo "AUTH $(grep "^$1 " tokens | cut -d' ' -f3)" >&3
  read -r reply <&3
  if [ "$reply" = OK ]; then echo "$2" >&3; read -r reply <&3; fi
  echo "$reply"
  case $2 in UNUSED*|WHY*|CONDEMN*|SWEEP*|SPACE*|KEEPS*|REFERENCES*|LINKS*|WORKSTATIONS)
    if [[ $reply = OK* ]]; then head -n "${reply#OK }" <&3; fi
  esac
)
```

Ann makes a frame and a scene that uses it. She passes the scene to Bo, and lets go of both before he has it. Each reference has an id, which comes back in the reply.

```bash
frame=$(send ann 'REGISTER 0001.exr' | cut -d' ' -f2)
scene=$(send ann 'REGISTER sc12.scene' | cut -d' ' -f2)
touch 0001.exr sc12.scene
send ann 'LINK sc12.scene 0001.exr'
handoff=$(send ann 'PASS sc12.scene bo' | cut -d' ' -f2)
send ann "RELEASE $frame"
send ann "RELEASE $scene"
send operator 'CONDEMN 0001.exr'
send operator 'WHY 0001.exr'
```

The frame can't be condemned, and `WHY` shows that the handoff keeps it. Your ids will be different.

```text
OK 06648c59245fb8805fda084ee1e4f572
OK
OK
ERR in_use
OK 2
handoff 06648c59247728f68b65d3637cbed872 ann bo sc12.scene
link 06648c59245fb8805fda084ee1e4f572 sc12.scene 0001.exr
```

Bo receives the scene, and later lets go of it. The operator can now condemn the frame, which takes the scene that uses it too. Once their files are removed, the server can forget both names. The last line stops it.

```bash
send bo "CONFIRM $handoff"
send bo "RELEASE $handoff"
send operator 'UNUSED'
send operator 'CONDEMN 0001.exr'
for name in 0001.exr sc12.scene; do rm -- "$name" && send operator "FORGET $name"; done
kill $!
```

```text
OK
OK
OK 2
0001.exr
sc12.scene
OK 2
0001.exr
sc12.scene
OK
OK
```

## What's proved
`stet prove` proves these rules for every request, and not just for those that a test tries.

- **Nothing that's in use is offered for deletion.** `UNUSED` lists just the folder's assets that no reference reaches, including groups that refer only to each other. `CONDEMN` takes only unused assets that lead to the one that it names. `SWEEP` takes just the folder's unused assets that nothing outside it leads to. Their replies name just what they condemned, and `CONDEMNED` just what's still condemned.
- **Nothing depends on a condemned asset.** No reference or link involves one, and only `FORGET` frees its name.
- **A late release never cancels a newer reference.** A workstation can end only its own references, and apart from `WRAP`, only the one whose id it gives. `WRAP` ends just its caller's holds in the folder that were taken no later than the one that it names, and counts them exactly. A link ends only when its source is condemned, or when a holder of its source gives its latest id.
- **A silent workstation keeps its references** until an operator retires it. `KEEPS workstation` lists just what that would leave unused.
- **The reasons and totals are true.** `WHY` shows a chain that's really there, or else a group that nobody can reach. Each line of `SPACE` and `KEEPS` counts each of its assets once, and no size affects what can be deleted.
- **After a start with `--restored`, nothing is offered for deletion** until every workstation that was then known has sent `READY` or been retired. No start changes a reference, a link or an asset, except that this one puts a new prefix on every id. An id with another prefix is refused.
- **Changes follow the tables below.** Only a valid one is accepted, and a workstation's does just what its row says. A valid one isn't refused, provided that the caller's hold is found where it needs one. None raises a count over its quota, or over twice that for a recovering caller.
- **A change is answered only once the store has reported it saved.** A query reads saved data, and a request runs only in the signed-in caller's name, if its role allows.

The proofs have limits:
- They assume that Stet's store works as it says, and that its ids are all of one length, with no line break.
- They go by the data that the server has, and a backup lacks what was declared since.
- They cover what the rules decide. A request can still find the server busy, fail to be saved, panic or run out of memory.
- That no id is given twice rests on a check at run time: a command panics unless its new id sorts after the last one saved. Ids that a restore lost, or that are older than that check, rest on the store alone.
- `WRAP`'s order is proved only if the hold that it names was taken since the server has had `WRAP`. A handoff that was confirmed before that upgrade counts from its `PASS`.

That a retirement is never undone is checked on every change, and one that would undo it isn't saved.

## What's only tested
- Parsing, reading the options and the tokens file, checking a token, and that no token is logged, saved or sent back.
- Finding the caller's hold for `PASS`, `LINK`, `UNLINK` and `SIZE`.
- Which word a rejection has, the count in `RETIRE`'s reply, and the listings of `REFERENCES`, `LINKS` and `WORKSTATIONS`.
- Which names a folder contains, since the proofs share that definition with the code.
- Which folders get a line in `SPACE` and which workstations in `KEEPS` alone, and the order of every listing but `KEEPS workstation`.
- That a chain is a shortest one, and that the group which `WHY` shows is the one that `CONDEMN` would take.
- That answered changes survive races, crashes and a failing disk, and that a reply doesn't wait for the request after it.
- That the steps of a restore bring back all that's in use, followed one workstation at a time, and that restoring one backup twice gives different ids.
- Speed, and the server at full size. Only the scripts in slow/ have a million assets and two million links.

`stet test --scripts` runs the tests, including the example above.

## Running it for a studio
The tokens file is read at startup. Connections aren't encrypted, so keep the server on the studio's own network.

The server creates a data folder that's missing, so a mistyped path or an unmounted disk starts it empty. After the first start, set `DATA_THERE=1` in its environment, and it refuses to start without its data.

## The protocol
A request is one line of words, with spaces or tabs between them. A connection's first has to be `AUTH token`.

| A workstation sends | To | Reply |
|-|-|-|
| `REGISTER asset` | add an asset, and hold it. Send this before writing the file | `OK id` |
| `HOLD asset` | take a new reference | `OK id` |
| `RELEASE id` | let go of that reference | `OK` |
| `WRAP folder id` | let go of that hold, which is the last that it took in the folder, and of all its earlier ones there | `OK count` |
| `PASS asset colleague` | announce a handoff of an asset that it holds. Then give the colleague the id | `OK id` |
| `CONFIRM id` | receive a handoff, which becomes its reference with the same id | `OK` |
| `DECLINE id` | refuse a handoff | `OK` |
| `LINK source target` | say that an asset that it holds uses another | `OK id` |
| `UNLINK source target id` | say that it no longer does | `OK` |
| `SIZE asset bytes` | record the size of an asset that it holds, in 1 to 15 digits | `OK` |
| `READY` | say that it has declared all that it uses, after a restore. If it's active already, this only counts as its last change | `OK` |

| An operator sends | To | Reply |
|-|-|-|
| `RETIRE workstation` | end its references and the handoffs to it, and refuse its name for good | `OK count` |
| `CONDEMN asset` | close an unused asset to new references, along with the unused ones that lead to it | a listing of the files to remove |
| `SWEEP folder` | condemn every unused asset in the folder, except those that an asset outside it leads to | a listing of the files to remove |
| `FORGET asset` | free a condemned asset's name, once its file is gone | `OK` |

| Anyone asks | For a listing of |
|-|-|
| `UNUSED`, `UNUSED folder` | the assets that can be deleted |
| `WHY asset` | a shortest chain: `hold id workstation asset` or `handoff id sender recipient asset`, and then each `link id source target`. If there's none, it's `unused asset` for each one that `CONDEMN` would take |
| `CONDEMNED`, `CONDEMNED folder` | the assets whose files are still to be removed |
| `SPACE folder` | `folder used unused condemned unsized`, for the folder and then each one directly inside it that has an asset. The first three numbers are bytes, and the last counts the unsized assets of all three kinds |
| `KEEPS workstation` | `asset bytes` or `asset unsized`, for each asset that retiring it now would leave unused |
| `KEEPS` | `name count bytes`, which sums that up for each workstation that isn't retired |
| `REFERENCES workstation` | its holds, and the unfinished handoffs to and from it |
| `LINKS asset` | the links from it |
| `WORKSTATIONS` | each name, `active`, `recovering` or `retired`, its number of references, and the time of its last change or `never` |

A *folder* is an asset's name followed by `/`, and contains the names that begin with it, at any depth. So `ep1/` contains neither `ep1` nor `ep10/a`. `/` alone contains everything.

**Sizes are taken on trust, and the last to arrive wins,** even if it was measured earlier. An asset is *unsized* until it's given one, and adds no bytes to a total. A size lasts until `FORGET`, and never affects what can be deleted.

A listing is `OK n` and then n lines. Those of `UNUSED`, `CONDEMNED`, `SWEEP`, `KEEPS` and `SPACE` are sorted byte by byte on their first word, apart from `SPACE`'s first. A rejection is `ERR word`, and [src/rejection.stet](src/rejection.stet) explains each word. The connection is closed after `ERR syntax` or a failed sign-in, and with no line sent after ten idle minutes.

A rejected request changes nothing, but after `ERR uncertain` or no reply, it may have been saved. If the connection was lost, it may even be saved a little later. Sending `HOLD` or `PASS` again then makes a second reference, so look in `REFERENCES` first.

### Finishing a folder
`WRAP` lets go of a whole take by the id of the last hold that was taken there. It covers the workstation's holds, whichever of its programs took them, and two on one asset count twice. It leaves unfinished handoffs, links and sizes. Its id is rejected as in `RELEASE`, or with `ERR stale` if that hold is outside the folder.

**A hold that was taken after `id` stays,** so a `WRAP` that arrives late can't cancel newer work. A handoff is taken at its first `CONFIRM`, so the last hold needn't have the newest id. If you aren't sure which was last, `HOLD` any asset in the folder, and give that id.

**Wait for `CONFIRM`'s reply before you wrap with that id.** If both are delayed, the handoff is taken after any holds that overtook them, and the `WRAP` ends those too.

### Removing files
**Remove a file only after it has been condemned,** since a workstation can still pick up an asset that's merely unused. Have one program do the removing, or a slower one could remove a new file that has a forgotten name.

**Read and count the whole listing before you remove anything.** A listing can be cut off in the middle of a name, as when it's read for over two minutes or the server stops, and that part of a name could be another file's. So check that `OK n` is followed by n lines, each ending in a line break. If not, ask `CONDEMNED` for the names again.

Remove just the files that are listed, and **never a folder,** even one that was swept. A name may look like `-rf`, `*` or `$(x)`, or be a folder with live files in it, so remove each as `rm -- "$name"` does.

`FORGET` takes no id, so a very late one can free a name that has been registered and condemned again, while its new file is still to be removed. Look in `CONDEMNED` before you repeat one.

`SWEEP` leaves whatever an asset outside its folder leads to, even an unused one, since that could still be picked up. So **sweeping subfolders first takes nothing that an unused asset above them links to.** Condemning that asset first works. For example, if the unused `ep9/cut` links to `ep9/sh1/1`, `SWEEP ep9/sh1/` takes that frame only after `CONDEMN ep9/cut`. `WHY` shows what leads to an asset that was left.

## Restoring a backup
A backup is a copy of the data folder, taken while the server is stopped. It lacks all that was declared since, and the server can't tell. So the operator says so with `--restored`, and every workstation that isn't retired becomes *recovering*, whether it's in the tokens file, in the data or in both.

**Each start with `--restored` makes every earlier id stale,** even if the same backup is restored twice, so a request that was delayed can't end what the backup brought back. Every hold, handoff and link stays, and `REFERENCES`, `LINKS` and `WHY` show it under a new id. Holds keep their order for `WRAP`. An ordinary start changes no id.

While any workstation is recovering, `UNUSED`, `CONDEMNED`, `SPACE`, `KEEPS`, `CONDEMN`, `SWEEP` and a `WHY` that would say `unused` get `ERR recovering`. All else works as usual. A workstation stops recovering only by its own `READY`, or by being retired. Time, a crash or an ordinary start doesn't end it.

**Whenever you retire a workstation, save its `REFERENCES` just afterward,** and keep that listing with the backups. It has the unfinished handoffs that the workstation sent, which their recipients may not have heard of.

**The operator:**
1. Stop the server, and have the workstations pause their work. Stop the program that removes files too, and discard any listing that it has.
2. Replace the data folder with the backup. Keep today's tokens file, with every workstation that may be using an asset. The server can't wait for one that it has never heard of, and one that's added at a later start is active.
3. Start the server with `--restored`. If it ends before it prints `listening on`, start it with `--restored` again. After that leave the option out, since each start with it makes them all recover again.
4. `RETIRE` again any workstation that was retired since the backup, and tell each recipient of the handoffs in its saved listing.
5. Tell the workstations to catch up. When one asks, `FORGET` a name that came back condemned, and **don't remove its file,** which is a new one.
6. Follow them in `WORKSTATIONS`. Retire one that doesn't answer only if it's gone for good, since what it alone uses or knows of can then be deleted.
7. When none is recovering, start removing files again, from a new listing.

**A workstation** *takes a hold* in these steps by sending `HOLD`. After `ERR missing`, it sends `REGISTER` instead, and after `ERR condemned`, it first has the operator `FORGET` the name. After `ERR exists`, a colleague got there first, so it sends `HOLD` again.
1. Discard all of its ids, and read its `REFERENCES`. Those that it took after the backup are gone, and ones that it has ended since are back.
2. `RELEASE` the holds there that it doesn't need. Then take those that it lacks, until it has one for each use of an asset by one of its programs.
3. List **every unfinished handoff, to it or from it:** each one in its `REFERENCES`, and each that's missing there but that it sent or has been told of. One that it seems to have finished already may be a newer one of the same asset. So `DECLINE` that and leave it off the list only if its sender, or the operator's saved listing, shows that it isn't.
4. Check each asset that it uses, and **the asset of each handoff on that list,** even one that it has let go of or isn't ready to answer. To check an asset:
   - Take an extra hold on it, and compare its `LINKS` with its file.
   - `LINK` what's missing, whoever first linked it, with an extra hold on each target. `UNLINK` what's surely no longer true. A link that's left only keeps a file for longer.
   - `SIZE` it again, since sizes from after the backup are gone, and older ones are back.
   - `RELEASE` the extra holds. Then check each asset that its file uses, all the way down, but none twice.
5. For each missing handoff that it sent, take an extra hold, `PASS` the asset again, `RELEASE` that hold, and give the colleague the new id. Skip one whose recipient has been retired. For each missing handoff to it, take a hold and keep that in the handoff's place, since the sender may never pass it again.
6. Send `READY`, once each of its declarations has been answered with `OK`, and go back to work. `READY` is accepted even if one just before it was refused. If the connection is lost first, begin again at step 1, as there may have been another restore.

**What the server can't know:**
- Without `--restored` it trusts its data, even if that's old or cut short, and can list an asset that's in use. So use the option after any damage to the folder too.
- It takes each `READY` on trust. What nobody declared can be deleted, and an unused asset may lack links that were made since the backup. So whoever picks one up later should compare its `LINKS` with its file.
- No step brings back a handoff that nobody has a record of. That's one from after the backup whose recipient was never told, and whose sender is gone with no listing saved.
- It can't know which files were removed since the backup. Their names may be back in the catalog, where they can be held, or in `CONDEMNED`. Files that were registered since, and that nobody declares, aren't tracked at all.

A release whose restores kept their ids won't open data that this one has started with `--restored`. Going back to a release from before `SIZE` or `WRAP` takes a backup from before the upgrade.

## Limits
An asset's name is a relative path of up to 255 printable ASCII characters, with no spaces or backslashes, and no part that's empty, `.` or `..`. A workstation's has up to 64 of `a-z 0-9 - _ .`. An id has 32 hex digits, or 64 once the server has been started with `--restored`. The quotas are a million assets and two million links, and for each workstation, 250,000 references, including the handoffs to it, and 10,000 unfinished handoffs that it sent. Condemned assets have no quota, and take up memory until they're forgotten.

**While a workstation is recovering, every quota is doubled for its own requests,** including a colleague's when it passes an asset. After its `READY` the usual ones apply, so a count that's over may stay there or fall, but an active workstation can't raise it. Get back within the quotas before the next backup, or a restore of that one has less room.

### Memory
Allow at least six times the size of the data folder, but **that isn't always enough.** A large listing, `WRAP` or `RETIRE` can run out of memory, and lose its connection with no reply. With six times, that happened to a `WRAP` of 34,560 holds at `STET_MEMORY=26M`, and to a `RETIRE` of 250,000 at `234M`. They worked at `32M` and `512M`.

Changes can stop too when memory is short. With `64M` and half a million holds, `REGISTER` got `ERR unsaved`.

### Time
Changes wait for each other, and one that takes over about two minutes gets `ERR unsaved`. **Condemning a million assets as one group takes about two minutes, so it may fail.** In one run it got `ERR unsaved` after 131 seconds. Such a group has to be split with `UNLINK` first. Sweeping a million takes about as long, so sweep a very large folder by its subfolders, after condemning any unused asset above them that links into them.

These times vary with the machine. The first two studios have a million assets of the longest names, and two million links.

| Studio | Seconds | To repeat it |
|-|-|-|
| 1.25 million references | `WHY` 8, a restart 13 | `slow/largest.sh tmp/main 7400`, which needs 12 GB, and fails if condemning or sweeping them all takes too long |
| 12.5 million references | `UNUSED`, `SPACE` or `KEEPS` 20 to 36, a `WRAP` of 250,000 holds 7, a start with `--restored` 52 | `slow/queries.py tmp/main 7400` |
| 2,500 shots, one at a time | all the sweeps 0.5, all the wraps 2 | `stet test --scripts --only shots` |

`UNUSED` and `SPACE` go through the whole studio even for a small folder, so ask them about an episode, and not each shot.
