# Reviews

## 2027-01-08, of b648ee1

### Bugs, worst first
**1. After a restore, a late `RELEASE` or `UNLINK` gets a frame that's in use condemned.** Ann is the only workstation.
1. She sends `REGISTER f/1` (id `a`). The server is stopped, backed up and started.
2. She sends `HOLD f/1` for newer work. The server dies before her `RELEASE a` reaches it.
3. The backup is put back, and started with `--restored`. Ann follows README.md's steps. `REFERENCES ann` has one hold on `f/1`, which she needs, so there's nothing to declare or release. She sends `READY`.
4. Her `RELEASE a` is retried, and gets `OK`. The operator sends `SWEEP f/`.

The right answer is `OK 0`, as it is without the restore. Ann never let go of her newer hold and did all that the steps ask, and SPEC.md says that a late release never cancels a newer reference. The program answers `OK 1` and `f/1`.

Links go the same way. Ann holds `scene`, sends `LINK scene f/1` before the backup (id `l`), and again after it. A late `UNLINK scene f/1 l` gets `ERR stale` without the restore. With it, and the steps followed, it gets `OK`, and `SWEEP f/` lists `f/1`.

NOTES.md says that the rules go by the restored data, so no claim is broken. But the steps are meant to keep all that's in use, and they warn only against repeating a `WRAP`.

**2. Wrapping a full quota shot by shot takes minutes, and slows everyone else.** Ann registers 250,000 frames, as `ep2/sh0/0000.exr` to `ep2/sh2499/0099.exr`. On one connection, she sends a `WRAP` for each of the 2,500 shots. The ticket wants a full quota wrapped in under a minute, and a `RELEASE` for every frame takes 42 seconds. The `WRAP`s took 205, with the right counts. Meanwhile each of Bo's `REGISTER`s took 158 ms, up from 0.3. A single `WRAP ep2/` takes 3 seconds, and README.md does give the tenth of a second that each small one costs.

**3. With the memory that README.md asks for, `WRAP` and `RETIRE` can run out.** It asks for six times the data folder. Names are as in bug 2, and each folder was measured after a restart.

| Ann's frames | Data folder | `STET_MEMORY` | Request | Right answer | Works with |
|-|-|-|-|-|-|
| 34,560 | 4.3 MiB | `26M` | `WRAP ep2/` and her last id | `OK 34560` | `32M` |
| 250,000 | 38.8 MiB | `234M` | `RETIRE ann` | `OK 250000` | `512M` |

In three tries of three, the connection was reset with no reply. Nothing was lost, and the server stayed up. README.md also says that with less memory the server goes on taking changes, apart from `RETIRE`, but a `WRAP` of 250,000 failed in the same way with four times the folder.

### For the owner to decide
README.md or NOTES.md allows each of these. Each was seen, and could hurt.
- **Is a warning enough for a `WRAP` that's repeated after a restore?** The backup has an unfinished handoff `p` of `f/take`. Di confirms it, sends `WRAP f/ p`, and registers `f/new`. After the restore she registers `f/new` and confirms `p` again, in the order of the steps. The repeated `WRAP f/ p` gets `OK 2`, and `SWEEP f/` lists `f/new`.
- **May a late `WRAP` end a handoff that was confirmed before the upgrade?** Under the build before `WRAP`, Ann passes `f/take`, and Di registers `f/1` (`h`) and then confirms. After the upgrade, `WRAP f/ h` gets `OK 2`, and `f/take` can be swept. Naming the handoff, which really was her last hold, gets `OK 1` and leaves `f/1` held.
- **Should a workstation have to wait for `CONFIRM`'s reply before it wraps?** `CONFIRM p` and `WRAP f/ p` can be sent together, since the id is known. If both arrive after a `REGISTER f/new` from another of its connections, the `WRAP` gets `OK 2`, and `f/new` is unused.
- **May one program's `WRAP` end another's holds?** Two of Ann's connections register `g/1` and then `g/2`. The second wraps `g/`, and `SWEEP g/` lists both.
- **Should `WRAP` say that it left some?** This is NOTES.md's open question. Di registers `f/2` and then confirms an older handoff of `f/1`. `WRAP f/` with her highest id gets `OK 1`, and `f/1` stays held. `REFERENCES` doesn't show which hold was last.
- **Should damaged data need the operator to notice it?** After a kill, a log cut by a fifth opened with only a line in the server's log, even with `DATA_THERE=1`, and `UNUSED` listed 123 held frames. After a clean stop, the same cut was refused. When the folder was swapped under a running server, against the steps, one more `HOLD` got `OK` and was missing after a restart. Later ones got `ERR unsaved`.
- **May stalled readers hold up an operator's queries?** Four addresses that didn't read a large listing got the operator's `WHY` an `ERR busy`. It cleared in about a minute, and changes went on.

These were seen too, but are already settled in NOTES.md: a late `FORGET` drops a name that was condemned again, and `F/take` or `f` can be swept while `f/take` is held.

### Tried, with no bug found
- 180,000 random requests of every kind, sent to the built server and compared with a separate model. They included late repeats, names and folders that begin alike, the longest names, kills, restarts and `--restored`.
- Malformed folders, ids, sizes and lines, a stranger, odd tokens files, a second server on the same data, and data reached through a link.
- 2,000 races of `WRAP` with `CONFIRM`, `HOLD` and `SWEEP`.
- `WRAP` of 250,000 different assets with the longest names, both registered and received by handoff, among 20 busy connections: about 8 seconds. Listings and `SWEEP` with 250,000 links from one asset and as many to another.
- A kill, a shutdown and a dropped connection during that `WRAP`, and a `WRAP` when the log couldn't grow. Each was saved whole or not at all.

The scripts in slow/ weren't run, so the limit on condemning a million assets wasn't tried.
