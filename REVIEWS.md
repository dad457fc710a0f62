# Reviews

## 2027-01-08, of b648ee1

### Bugs, worst first
**1. After a restore, a late `RELEASE` or `UNLINK` gets a frame that's in use condemned.** Ann is the only workstation.
1. She sends `REGISTER f/1` (id `a`). The server is stopped, backed up and started.
2. She sends `HOLD f/1` for newer work. The server dies before her `RELEASE a` reaches it.
3. The backup is put back, and started with `--restored`. Ann follows README.md's steps. `REFERENCES ann` has one hold on `f/1`, which she needs, so there's nothing to declare or release. She sends `READY`.
4. Her `RELEASE a` is retried, and gets `OK`. The operator sends `SWEEP f/`.

The right answer is `OK 0`, as it is without the restore. Ann never let go of her newer hold and did all that the steps ask, and SPEC.md says that a late release never cancels a newer reference. The program answers `OK 1` and `f/1`.

Links go the same way. Ann holds `scene`, sends `LINK scene f/1` before the backup (id `l`), and again after it. A late `UNLINK scene f/1 l` gets `ERR stale` without the restore. With it, and the steps followed, it gets `OK`, and `SWEEP f/` lists `f/1`.

NOTES.md says that the rules go by the restored data, so no claim is broken. But the steps are meant to keep all that's in use, and they warn only against repeating a `WRAP`.

**2. Wrapping a full quota shot by shot takes minutes, and slows everyone else.** Ann registers 250,000 frames, as `ep2/sh0/0000.exr` to `ep2/sh2499/0099.exr`. On one connection, she sends a `WRAP` for each of the 2,500 shots. The ticket wants a full quota wrapped in under a minute, and a `RELEASE` for every frame takes 42 seconds. The `WRAP`s took 205, with the right counts. Meanwhile each of Bo's `REGISTER`s took 158 ms, up from 0.3. A single `WRAP ep2/` takes 3 seconds, and README.md does give the tenth of a second that each small one costs.

**3. With the memory that README.md asks for, `WRAP` and `RETIRE` can run out.** It asks for six times the data folder. Names are as in bug 2, and each folder was measured after a restart.

| Ann's frames | Data folder | `STET_MEMORY` | Request | Right answer | Works with |
|-|-|-|-|-|-|
| 34,560 | 4.3 MiB | `26M` | `WRAP ep2/` and her last id | `OK 34560` | `32M` |
| 250,000 | 38.8 MiB | `234M` | `RETIRE ann` | `OK 250000` | `512M` |

In three tries of three, the connection was reset with no reply. Nothing was lost, and the server stayed up. README.md also says that with less memory the server goes on taking changes, apart from `RETIRE`, but a `WRAP` of 250,000 failed in the same way with four times the folder.

### For the owner to decide
README.md or NOTES.md allows each of these. Each was seen, and could hurt.
- **Is a warning enough for a `WRAP` that's repeated after a restore?** The backup has an unfinished handoff `p` of `f/take`. Di confirms it, sends `WRAP f/ p`, and registers `f/new`. After the restore she registers `f/new` and confirms `p` again, in the order of the steps. The repeated `WRAP f/ p` gets `OK 2`, and `SWEEP f/` lists `f/new`.
- **May a late `WRAP` end a handoff that was confirmed before the upgrade?** Under the build before `WRAP`, Ann passes `f/take`, and Di registers `f/1` (`h`) and then confirms. After the upgrade, `WRAP f/ h` gets `OK 2`, and `f/take` can be swept. Naming the handoff, which really was her last hold, gets `OK 1` and leaves `f/1` held.
- **Should a workstation have to wait for `CONFIRM`'s reply before it wraps?** `CONFIRM p` and `WRAP f/ p` can be sent together, since the id is known. If both arrive after a `REGISTER f/new` from another of its connections, the `WRAP` gets `OK 2`, and `f/new` is unused.
- **May one program's `WRAP` end another's holds?** Two of Ann's connections register `g/1` and then `g/2`. The second wraps `g/`, and `SWEEP g/` lists both.
- **Should `WRAP` say that it left some?** This is NOTES.md's open question. Di registers `f/2` and then confirms an older handoff of `f/1`. `WRAP f/` with her highest id gets `OK 1`, and `f/1` stays held. `REFERENCES` doesn't show which hold was last.
- **Should damaged data need the operator to notice it?** After a kill, a log cut by a fifth opened with only a line in the server's log, even with `DATA_THERE=1`, and `UNUSED` listed 123 held frames. After a clean stop, the same cut was refused. When the folder was swapped under a running server, against the steps, one more `HOLD` got `OK` and was missing after a restart. Later ones got `ERR unsaved`.
- **May stalled readers hold up an operator's queries?** Four addresses that didn't read a large listing got the operator's `WHY` an `ERR busy`. It cleared in about a minute, and changes went on.

These were seen too, but are already settled in NOTES.md: a late `FORGET` drops a name that was condemned again, and `F/take` or `f` can be swept while `f/take` is held.

### Tried, with no bug found
- 180,000 random requests of every kind, sent to the built server and compared with a separate model. They included late repeats, names and folders that begin alike, the longest names, kills, restarts and `--restored`.
- Malformed folders, ids, sizes and lines, a stranger, odd tokens files, a second server on the same data, and data reached through a link.
- 2,000 races of `WRAP` with `CONFIRM`, `HOLD` and `SWEEP`.
- `WRAP` of 250,000 different assets with the longest names, both registered and received by handoff, among 20 busy connections: about 8 seconds. Listings and `SWEEP` with 250,000 links from one asset and as many to another.
- A kill, a shutdown and a dropped connection during that `WRAP`, and a `WRAP` when the log couldn't grow. Each was saved whole or not at all.

The scripts in slow/ weren't run, so the limit on condemning a million assets wasn't tried.

## 2027-01-08, of ed90fbf
This one looked where the review above didn't. The code is the same, so that one's three bugs still stand.

### Bugs, worst first
**1. The steps of a restore get a frame condemned that an unfinished handoff reaches.** No request is late or repeated.
1. Ann registers `sc/scene` and `f/1`, and sends `PASS sc/scene bo` (id `p`). Bo is away, and doesn't answer. The server is stopped, backed up and started.
2. Ann sends `LINK sc/scene f/1`, and releases both of her holds.
3. The backup is put back, and started with `--restored`. Ann follows README.md's steps. She uses neither asset now, and `p` isn't missing from her `REFERENCES`. So steps 2 and 3 give her no asset whose links step 4 would check. She releases the two holds that came back, and sends `READY`.
4. Bo uses nothing, and has never answered `p`, so he has nothing to confirm again. Everyone else sends `READY` too, and the operator sends `SWEEP f/`.

The right answer is `OK 0`, as it is without the restore. SPEC.md says that an asset is never listed while an unfinished handoff can reach it, and everyone did what the steps ask. The program answers `OK 1` and `f/1`. Bo's `CONFIRM p` then gets `OK`, for a scene whose frame is being removed.

It goes the same way if Ann let go before the backup, and Di held the scene, linked it and released it afterward. README.md lists it as tested that the steps bring back all that's in use. But the test's `catch_up` declares every unfinished handoff and its links, where step 3 names only the missing ones.

**2. A restore can't be finished if the backup's catalog was nearly full.**
1. The catalog has 999,991 assets, of which `sets/kitchen` and all of `ep1/` are unused. It's backed up.
2. The operator makes room with `SWEEP ep1/sh1/`, and forgets those 100 names. Ann registers 20 frames and then `ep5/scene`, and links the scene to `sets/kitchen`.
3. The backup is put back, and started with `--restored`. In step 2, Ann registers her 21 assets again.

She should be able to declare them, or the operator to make room, since the studio never went over a quota and a recovering workstation can do all that an active one can. The program accepts 9, and answers `ERR quota` to the other 12. `SWEEP` and `CONDEMN` get `ERR recovering`, and `FORGET` gets `ERR not_condemned`. Step 7 forbids her `READY` until all her declarations are accepted, so the steps never end, and nothing can be deleted. When she sent `READY` anyway, `SWEEP sets/` listed `sets/kitchen`, which her scene uses.

**3. Sweeping shot by shot takes minutes when the shots use a large set.** `sets/kitchen/scan` links to 100,000 photos. Each of 2,500 folders, `ep2/sh0/` to `ep2/sh2499/`, has 20 unused frames and a held `scene` that links to the scan. The operator sends a `SWEEP` for each, as README.md advises for a large folder.

That should take about a second. One `SWEEP` of an identical episode took 0.3 seconds, and the same 2,500 took 0.4 where the scenes had no link. They took 124 seconds, with the right counts. Meanwhile each of Bo's changes took 32 ms, up from 0.7.

### For the owner to decide
Each of these was seen, and could hurt.
- **Should README.md say that a listing can be cut off?** A program that read `CONDEMNED`'s 240,000 lines at about 1,000 a second, as one that removes each file might, was reset after two minutes. Its last bytes were `series2/ep04/sc1`, which is part of a name, and could be another file's. Only the count, the missing line break and the reset show that. A 75-second pause or a shutdown cuts a listing off too.
- **May a scene that's picked up after a restore lose its frames?** Ann links `sc/scene` to `f/1` after the backup, and lets go of both. After the restore and every `READY`, Bo holds the scene, and `SWEEP f/` lists `f/1`. README.md says that an unused asset may lack links, but no step has whoever picks it up check them.
- **Who declares a lost handoff whose sender has been retired?** After the backup, Ann passes `f/1` to Bo, lets go and is retired. After the restore, Bo's `REFERENCES` is empty. Unless he has heard of the handoff and holds `f/1`, `SWEEP f/` lists it, and his `CONFIRM` gets `ERR stale`.
- **Should one silent workstation stop a colleague from passing anything?** With 10,000 unanswered handoffs to Zed, Ann's `PASS` of another asset gets `ERR quota`, even to herself. She can't take one back, so only Zed or his retirement ends that.
- **Is "sweep a very large folder's subfolders first" enough?** With an unused `ep9/cut` that links to the frames in `ep9/sh1/` and `ep9/sh2/`, each subfolder's sweep gets `OK 0`, and all is left for `SWEEP ep9/`.
- **Should README.md say that changes stop when memory is full?** It says that with less memory the server goes on taking them. With `STET_MEMORY=64M` and half a million held assets, `REGISTER`, `HOLD` and `PASS` got `ERR unsaved`. `RELEASE`, `CONDEMN` and `FORGET` still worked, and so did a restart.

### Tried, with no bug found
- Both scripts in slow/ pass. Condemning the million assets took 123 seconds and sweeping them 134, on a machine with other work, so both are about at README.md's limit. With 12.5 million references, each query took 17 to 29 seconds.
- Data from four earlier builds, back to the first, after a clean stop and after a kill. It gave the same listings, and each old build refused the upgraded data without harming it.
- Each file of the data folder removed, or with a bit flipped: the server either had all of Ann's references or refused to start. Also a backup copied over newer data, an empty folder with `DATA_THERE=1`, and mistyped forms of `--restored`.
- Listings of a million assets among 30 busy connections, eight at once, and with six times the data folder as memory. No change waited over 32 ms.
- Commands on an asset with 250,000 holds or 10,000 handoffs, and runs of 200,000 rejected requests on one connection.
- Control characters and Unicode spaces in names, tokens that look like a URL, and that each of 30,002 quick `FORGET`s is logged.

A full disk and a real clock that jumps weren't tried.
