# Studio Asset Reference Keeper
A TCP server that decides which of a studio's frames and set scans are truly unused. Workstations tell it what they hold, what they're passing to a colleague and which assets use which. It lists what can be deleted and how much space that would free, and shows the chain that keeps anything else alive.

## Running it
Build it with `stet build`. Give each caller a line in a tokens file, with its name, its role (0 for a workstation, 1 for an operator) and a random token:

    for caller in 'ann 0' 'bo 0' 'operator 1'; do
      echo "$caller $(od -An -N16 -tx1 /dev/urandom | tr -d ' ')"
    done > tokens
    tmp/main --listen 127.0.0.1:7400 --data data --tokens tokens

The file is read at startup. Connections aren't encrypted, so keep the server on the studio's own network.

The server creates a data folder that's missing, so a mistyped path or an unmounted disk starts it empty. After the first start, set `DATA_THERE=1` in its environment, and it refuses to start without its data.

Give it memory of at least six times the size of its data folder. With less, it goes on taking changes, but a large listing or `RETIRE` can run out of memory and lose its connection.

## The protocol
A request is one line of words, and the first has to be `AUTH token`. Here Ann passes a scene to Bo, and lets go before he has it. Each has signed in, and the ids are shortened.

    ann>      REGISTER sc12/0001.exr          OK a1
    ann>      REGISTER sc12.scene             OK a2
    ann>      LINK sc12.scene sc12/0001.exr   OK a3
    ann>      RELEASE a1                      OK
    ann>      PASS sc12.scene bo              OK a4
    ann>      RELEASE a2                      OK
    operator> UNUSED                          OK 0
    operator> WHY sc12/0001.exr               OK 2
                                              handoff a4 ann bo sc12.scene
                                              link a3 sc12.scene sc12/0001.exr
    bo>       CONFIRM a4                      OK
    bo>       RELEASE a4                      OK
    operator> UNUSED                          OK 2
                                              sc12.scene
                                              sc12/0001.exr
    operator> CONDEMN sc12.scene              OK 1
                                              sc12.scene
    operator> FORGET sc12.scene               OK

| A workstation sends | To | Reply |
|-|-|-|
| `REGISTER asset` | add an asset, and hold it. Send this before writing the file | `OK id` |
| `HOLD asset` | take a new reference | `OK id` |
| `RELEASE id` | let go of that reference | `OK` |
| `WRAP folder id` | let go of that hold, which is the last that it took in the folder, and of all its earlier ones there | `OK count` |
| `PASS asset colleague` | announce a handoff of an asset that it holds. Then give the colleague the id | `OK id` |
| `CONFIRM id` | receive a handoff, which becomes its reference with the same id | `OK` |
| `DECLINE id` | refuse a handoff | `OK` |
| `LINK source target` | say that an asset that it holds uses another | `OK id` |
| `UNLINK source target id` | say that it no longer does | `OK` |
| `SIZE asset bytes` | record the size of an asset that it holds, in 1 to 15 digits | `OK` |
| `READY` | say that it has declared all that it uses, after a restore. If it's active already, this only counts as its last change | `OK` |

| An operator sends | To | Reply |
|-|-|-|
| `RETIRE workstation` | end its references and the handoffs to it, and refuse it from now on | `OK count` |
| `CONDEMN asset` | close an unused asset to new references, along with the unused ones that lead to it | a listing of the files to remove |
| `SWEEP folder` | condemn every unused asset in the folder, except those that an asset outside it leads to | a listing of the files to remove |
| `FORGET asset` | free a condemned asset's name, once its file is gone | `OK` |

**Remove a file only after it has been condemned,** since a workstation can still pick up an asset that's merely unused. Have one program do the removing, or a slower one could remove a new file that has a forgotten name. A name may look like `-rf`, `*` or `$(x)`, or be a folder with live files in it. So remove just that one file, as `rm -- "$name"` does.

`FORGET` takes no id, so a very late one can free a name that has been registered and condemned again, while its new file is still to be removed. Look in `CONDEMNED` before you repeat one.

| Anyone asks | For a listing of |
|-|-|
| `UNUSED`, `UNUSED folder` | the assets that can be deleted |
| `WHY asset` | a shortest chain: `hold id workstation asset` or `handoff id sender recipient asset`, and then each `link id source target`. If there's none, it's `unused asset` for each one that `CONDEMN` would take |
| `CONDEMNED`, `CONDEMNED folder` | the assets whose files are still to be removed |
| `SPACE folder` | `folder used unused condemned unsized`, for the folder and then each one directly inside it that has an asset. The first three numbers are bytes, and the last counts the unsized assets of all three kinds |
| `KEEPS workstation` | `asset bytes` or `asset unsized`, for each asset that retiring it now would leave unused |
| `KEEPS` | `name count bytes`, which sums that up for each workstation that isn't retired |
| `REFERENCES workstation` | its holds, and the unfinished handoffs to and from it |
| `LINKS asset` | the links from it |
| `WORKSTATIONS` | each name, `active`, `recovering` or `retired`, its number of references, and the time of its last change or `never` |

A *folder* is an asset's name followed by `/`, and contains the names that begin with it, at any depth. So `ep1/` contains neither `ep1` nor `ep10/a`. `/` alone contains everything.

**Sizes are taken on trust, and the last to arrive wins,** even if it was measured earlier. An asset is *unsized* until it's given one, and adds no bytes to a total. A size lasts until `FORGET`, and never affects what can be deleted.

A listing is `OK n` and then n lines. Those of `UNUSED`, `CONDEMNED`, `SWEEP`, `KEEPS` and `SPACE` are sorted byte by byte on their first word, apart from `SPACE`'s first. A rejection is `ERR word`, and [src/rejection.stet](src/rejection.stet) explains each word. The connection is closed after `ERR syntax` or a failed sign-in, and after ten idle minutes.

A rejected request changes nothing, but after `ERR uncertain` or no reply, it may have been saved. If the connection was lost, it may even be saved a little later. Sending `HOLD` or `PASS` again then makes a second reference, so look in `REFERENCES` first.

## Finishing a folder
To let go of a take, a workstation only needs the id of the last hold that it took there. The count is of holds, so Ann's two on the first frame count twice.

    ann>      REGISTER ep2/sh1/1.exr          OK b1
    ann>      REGISTER ep2/sh1/raw/1.cr3      OK b2
    ann>      HOLD ep2/sh1/1.exr              OK b3
    ann>      WRAP ep2/sh1/ b3                OK 3

`WRAP` covers the whole workstation's holds, whichever of its programs took them. It leaves unfinished handoffs, links and sizes. Its id is rejected as in `RELEASE`, or with `ERR stale` if that hold is outside the folder.

**A hold that was taken after `id` stays,** so a `WRAP` that arrives late can't cancel newer work. A handoff is taken at its first `CONFIRM`, so the last hold needn't have the newest id. If you aren't sure which was last, `HOLD` any asset in the folder, and give that id.

## Clearing up
Here a take has been rejected, but an unused promo outside the episode links to its second frame. The promo could still be picked up, so the sweep leaves that frame.

    operator> SPACE ep1/                      OK 3
                                              ep1/ 4000 321 0 1
                                              ep1/sh1/ 0 321 0 0
                                              ep1/sh2/ 4000 0 0 0
    operator> UNUSED ep1/sh1/                 OK 3
                                              ep1/sh1/1.exr
                                              ep1/sh1/2.exr
                                              ep1/sh1/take
    operator> SWEEP ep1/sh1/                  OK 2
                                              ep1/sh1/1.exr
                                              ep1/sh1/take
    $ rm -- ep1/sh1/1.exr ep1/sh1/take
    operator> FORGET ep1/sh1/1.exr            OK
    operator> FORGET ep1/sh1/take             OK

Remove just the files that `SWEEP` lists, and **never the folder itself.** If its reply is lost, `CONDEMNED ep1/sh1/` has the names. `WHY` shows what leads to an asset that was left. Before you retire a workstation, `KEEPS` shows what that would leave unused.

## Restoring a backup
A backup is a copy of the data folder, taken while the server is stopped. It lacks all that was declared since, and the server can't tell. So the operator says so with `--restored`, and every workstation that isn't retired becomes *recovering*, whether it's in the tokens file, in the data or in both.

**Each start with `--restored` makes every earlier id stale,** even if the same backup is restored twice, so a request that was delayed can't end what the backup brought back. Every hold, handoff and link stays, and `REFERENCES`, `LINKS` and `WHY` show it under a new id. Holds keep their order for `WRAP`. An ordinary start changes no id.

While any workstation is recovering, `UNUSED`, `CONDEMNED`, `SPACE`, `KEEPS`, `CONDEMN`, `SWEEP` and a `WHY` that would say `unused` get `ERR recovering`. All else works as usual. A workstation stops recovering only by its own `READY`, or by being retired. Time, a crash or an ordinary start doesn't end it.

**Whenever you retire a workstation, save its `REFERENCES` just afterward,** and keep that listing with the backups. It has the unfinished handoffs that the workstation sent, which their recipients may not have heard of.

**The operator:**
1. Stop the server, and have the workstations pause their work. Stop the program that removes files too, and discard any listing that it has.
2. Replace the data folder with the backup. Keep today's tokens file, with every workstation that may be using an asset. The server can't wait for one that it has never heard of, and one that's added at a later start is active.
3. Start the server with `--restored`. If it ends before it prints `listening on`, start it with `--restored` again. After that leave the option out, since each start with it makes them all recover again.
4. `RETIRE` again any workstation that was retired since the backup, and tell each recipient of the handoffs in its saved listing.
5. Tell the workstations to catch up. When one asks, `FORGET` a name that came back condemned, and **don't remove its file,** which is a new one.
6. Follow them in `WORKSTATIONS`. Retire one that doesn't answer only if it's gone for good, since what it alone uses or knows of can then be deleted.
7. When none is recovering, start removing files again, from a new listing.

**A workstation** *takes a hold* in these steps by sending `HOLD`. After `ERR missing`, it sends `REGISTER` instead, and after `ERR condemned`, it first has the operator `FORGET` the name. After `ERR exists`, a colleague got there first, so it sends `HOLD` again.
1. Discard all of its ids, and read its `REFERENCES`. Those that it took after the backup are gone, and ones that it has ended since are back.
2. `RELEASE` the holds there that it doesn't need. Then take those that it lacks, until it has one for each use of an asset by one of its programs.
3. List **every unfinished handoff, to it or from it:** each one in its `REFERENCES`, and each that's missing there but that it sent or has been told of. One that it seems to have finished already may be a newer one of the same asset. So `DECLINE` that and leave it off the list only if its sender, or the operator's saved listing, shows that it isn't.
4. Check each asset that it uses, and **the asset of each handoff on that list,** even one that it has let go of or isn't ready to answer. To check an asset:
   - Take an extra hold on it, and compare its `LINKS` with its file.
   - `LINK` what's missing, whoever first linked it, with an extra hold on each target. `UNLINK` what's surely no longer true. A link that's left only keeps a file for longer.
   - `SIZE` it again, since sizes from after the backup are gone, and older ones are back.
   - `RELEASE` the extra holds. Then check each asset that its file uses, all the way down, but none twice.
5. For each missing handoff that it sent, take an extra hold, `PASS` the asset again, `RELEASE` that hold, and give the colleague the new id. Skip one whose recipient has been retired. For each missing handoff to it, take a hold and keep that in the handoff's place, since the sender may never pass it again.
6. Send `READY`, once each of its declarations has been answered with `OK`, and go back to work. `READY` is accepted even if one just before it was refused. If the connection is lost first, begin again at step 1, as there may have been another restore.

**What the server can't know:**
- Without `--restored` it trusts its data, even if that's old or cut short, and can list an asset that's in use. So use the option after any damage to the folder too.
- It takes each `READY` on trust. What nobody declared can be deleted, and an unused asset may lack links that were made since the backup. So whoever picks one up later should compare its `LINKS` with its file.
- No step brings back a handoff that nobody has a record of. That's one from after the backup whose recipient was never told, and whose sender is gone with no listing saved.
- It can't know which files were removed since the backup. Their names may be back in the catalog, where they can be held, or in `CONDEMNED`. Files that were registered since, and that nobody declares, aren't tracked at all.

A release whose restores kept their ids won't open data that this one has started with `--restored`. Going back to a release from before `SIZE` or `WRAP` takes a backup from before the upgrade.

## Limits
An asset's name is a relative path of up to 255 printable ASCII characters, with no spaces or backslashes, and no part that's empty, `.` or `..`. A workstation's has up to 64 of `a-z 0-9 - _ .`. An id has 32 hex digits, or 64 once the server has been started with `--restored`. The quotas are a million assets and two million links, and for each workstation, 250,000 references, including the handoffs to it, and 10,000 unfinished handoffs that it sent. Condemned assets have no quota, and take up memory until they're forgotten.

**While a workstation is recovering, every quota is doubled for its own requests,** including a colleague's when it passes an asset. After its `READY` the usual ones apply, so a count that's over may stay there or fall, but an active workstation can't raise it. Get back within the quotas before the next backup, or a restore of that one has less room.

With a million assets of the longest names, two million links and 1.25 million references, `WHY` took 8 seconds and a restart 13. The worst case that we know is to condemn all million assets as one group, which holds up other callers' changes for a minute and a half. That run needed 12 GB of memory, and `slow/largest.sh tmp/main 7400` repeats it. A change that takes over about two minutes gets `ERR unsaved`. We've seen that happen to this group on a slower machine, where it has to be split with `UNLINK` first. `SWEEP` has the same limit, and took 47 seconds for half a million such assets. So sweep a very large folder's subfolders first.

With that catalog and 50 workstations all at their quota, which is 12.5 million references, `UNUSED`, `SPACE` and `KEEPS` each took 20 to 36 seconds, asked one at a time. A `WRAP` of 250,000 holds took 7 seconds, during which other changes wait, and a start with `--restored` took 52. `slow/queries.py tmp/main 7400` repeats that.

An episode can be cleared up shot by shot. `SWEEP` reads only its folder's assets and their links, and `WRAP` only its caller's references or its folder's, whichever are fewer. For 2,500 shots, the sweeps took half a second in all, and the wraps of 250,000 frames under two. `UNUSED` and `SPACE` go through the whole studio even for a small folder, so ask them about the episode.

## What's proved
The proofs assume that the store works as it says, and they all leave out two things:
- **Failures.** "Accepted", "refused" and "rejected" below are what the rules decide. An accepted change can still get `ERR unsaved`, or `ERR uncertain`, after which it may have been saved. Any request can also panic or run out of memory, and get no reply.
- **What a restore undoes.** The proofs go by the data that the server has. A backup lacks what was declared since, and only the steps of a restore bring that back.

**Of every change,** including the one at startup and any that's added later (state.stet):
- Apart from its new id at a restore, a reference ends or changes only at a moment when its own workstation is heard from, or once that's retired. The limits in package.stet let only a command count as being heard from, and only an order retire it.
- A link ends only when a workstation that holds its source is heard from, or when the source leaves the catalog.
- No two changes give the same id, even if its reference has ended in between (ids.stet). This rests on the check below.
- Callers see each id with a prefix, which changes only as a recovery begins. After a restore, an id that was shown under another prefix is refused, provided that the store's ids are all of one length (ids.stet).
- However late a `WRAP` arrives, it ends no hold that the server granted or confirmed after the one that it names (hold_order.stet). That's proved only if the named hold was taken since the server was upgraded to have `WRAP`. A handoff that was confirmed before the upgrade counts from its `PASS`.
- No reference or link involves an asset that's condemned or forgotten, and a condemned asset can't go straight back into the catalog.
- While a workstation is recovering, no asset is condemned or leaves the catalog. It stops recovering only at a moment when it's heard from, or once it's retired.

**Of a start** (main.stet):
- With `--restored`, nobody is served until the change at startup has been saved, and that leaves every workstation in the data or on the roster recovering or retired. Without the option, it starts or ends no recovery.
- With `--restored`, the ids get a prefix that sorts after every id that the data records as used. That it differs from one which a restore has undone rests on the random part of the store's ids.
- No start changes anything else about a reference, a link or an asset, and an ordinary one changes no id.

**Of commands and orders** (commands.stet, orders.stet):
- A workstation can end or confirm only its own references, and apart from `WRAP`, only the one with the very id that it gives. It can end a link only by its latest id.
- `WRAP` ends just its caller's holds in the folder, up to the one that it names. Its count is the number that ended, and a rejected one ends none.
- An accepted command does just what the table above says to references, links, assets and sizes. `REGISTER`, `HOLD`, `PASS` and `LINK` leave what they made under the id in their reply.
- A command is accepted only if it's valid, within the quotas and from a workstation that isn't retired. Such a command is never refused, provided that the caller's hold is found for `PASS`, `LINK`, `UNLINK` and `SIZE`. Finding it is only tested.
- No command raises a count over its quota, whether it's the caller's or a colleague's. Here and in the line above, each quota is doubled just when the caller is recovering.
- `READY` ends its caller's recovery, counts as its last change, and touches no reference or link. No other command starts or ends a recovery, and the only order that changes a workstation is the one to retire it.
- The only order that touches a reference is the one to retire its workstation, which ends them all. The assets that stop being in use are just those that it alone kept, as `KEEPS` lists them.
- `CONDEMN` is accepted just when the asset is in the catalog and unused, and no workstation is recovering. Its reply names just what it condemned, all of which leads to that asset and none of which is in use.
- `SWEEP` is accepted just when no workstation is recovering, and its reply names just what it condemned. That's every unused asset in the folder that no asset outside it leads to, so no asset that's left in the catalog leads to any of them. This starts from the rule above, that no reference or link involves an asset outside the catalog.
- An asset keeps its size when it's condemned, and only `FORGET` ends that size or frees the name. No size affects what can be condemned or is listed as unused.

**Of the listings** (queries.stet):
- While a workstation is recovering, `UNUSED`, `CONDEMNED`, `SPACE` and `KEEPS` are refused, and `WHY` answers just when it has a chain to show. At other times, unless the server is busy, they all answer, provided that the workstation given to `KEEPS` is known and the asset given to `WHY` is in the catalog.
- `UNUSED` has no line for an asset that a workstation or an unfinished handoff can reach. It has one for all the rest of the folder's part of the catalog, including groups that refer only to each other, and for nothing else.
- `CONDEMNED` lists just the folder's condemned assets.
- `KEEPS workstation` lists just the assets that it reaches and no other workstation does, in order and with their sizes. An unfinished handoff counts as its recipient's.
- Each line of `SPACE`, and of `KEEPS` alone, has the exact totals for the folder or workstation that it names, with each asset counted once.
- `WHY` shows a chain that's really there, with its real ids, or else a group that nobody can reach. That an id has no line break in it rests on the store.

**Of a connection** (talk.stet):
- A request runs as it was parsed, in the name that sign-in returned, and only if that role allows it.
- A change's reply is sent only once the store has reported it saved, a query reads saved data, and neither reply is altered on its way out.

## What's checked as it runs
Each command checks that the store's new id sorts after the last one that was saved, and panics if it doesn't. Ids from before the server kept that record, or that were lost by restoring a backup, rest on the store alone.

That a retirement is never undone is checked on every change. So are the rules on silence, on ids and on what may refer to an asset, which are proved too. A change that breaks one isn't saved.

## What's only tested
- Parsing, reading the options and the tokens file, checking a token, and that no token is logged, saved or sent back.
- Which word a rejection has, the count in `RETIRE`'s reply, and the listings of `REFERENCES`, `LINKS` and `WORKSTATIONS`.
- Which names a folder contains, since the proofs share that definition with the code.
- Which folders get a line in `SPACE` and which workstations in `KEEPS` alone, and the order of every listing but `KEEPS workstation`.
- That a chain is a shortest one, and that the group which `WHY` shows is the one that `CONDEMN` would take.
- That answered changes survive races, crashes and a failing disk, and that a reply doesn't wait for the request after it.
- That the steps of a restore bring back all that's in use, even at small quotas. The tests follow them one workstation at a time.
- That restoring one backup twice gives different ids.
- How long a change takes. test/shots.py and test/small_changes.py time small ones in a large studio.
- The server at full size. The tests reach small versions of all four quotas, and test/load.py reaches the real ones on references and handoffs. Only the scripts in slow/ have a million assets and two million links.
