# Studio Asset Reference Keeper
A TCP server that decides which of a studio's frames and set scans are truly unused. Workstations tell it what they hold, what they're passing to a colleague and which assets use which. It lists what can be deleted, and shows the chain that keeps anything else alive.

## Running it
Build it with `stet build`. Give each caller a line in a tokens file, with its name, its role (0 for a workstation, 1 for an operator) and a random token:

    for caller in 'ann 0' 'bo 0' 'operator 1'; do
      echo "$caller $(od -An -N16 -tx1 /dev/urandom | tr -d ' ')"
    done > tokens
    tmp/main --listen 127.0.0.1:7400 --data data --tokens tokens

The file is read at startup. Connections aren't encrypted, so keep the server on the studio's own network.

## The protocol
A request is one line of words, and the first has to be `AUTH token`. Here Ann passes a scene to Bo, and lets go before he has it. Each has signed in, and the ids are shortened.

    ann>      REGISTER sc12/0001.exr          OK a1
    ann>      REGISTER sc12.scene             OK a2
    ann>      LINK sc12.scene sc12/0001.exr   OK a3
    ann>      RELEASE a1                      OK
    ann>      PASS sc12.scene bo              OK a4
    ann>      RELEASE a2                      OK
    operator> UNUSED                          OK 0
    operator> WHY sc12/0001.exr               OK 2
                                              handoff a4 ann bo sc12.scene
                                              link a3 sc12.scene sc12/0001.exr
    bo>       CONFIRM a4                      OK
    bo>       RELEASE a4                      OK
    operator> UNUSED                          OK 2
                                              sc12.scene
                                              sc12/0001.exr
    operator> CONDEMN sc12.scene              OK 1
                                              sc12.scene
    operator> FORGET sc12.scene               OK

| A workstation sends | To | Reply |
|-|-|-|
| `REGISTER asset` | add an asset, and hold it. Send this before writing the file | `OK id` |
| `HOLD asset` | take a new reference | `OK id` |
| `RELEASE id` | let go of that reference | `OK` |
| `PASS asset colleague` | announce a handoff of an asset that it holds. Then give the colleague the id | `OK id` |
| `CONFIRM id` | receive a handoff, which becomes its reference with the same id | `OK` |
| `DECLINE id` | refuse a handoff | `OK` |
| `LINK source target` | say that an asset that it holds uses another | `OK id` |
| `UNLINK source target id` | say that it no longer does | `OK` |

| An operator sends | To | Reply |
|-|-|-|
| `RETIRE workstation` | end its references and the handoffs to it, and refuse it from now on | `OK count` |
| `CONDEMN asset` | close an unused asset to new references, along with the unused ones that lead to it | a listing of the files to remove |
| `FORGET asset` | free a condemned asset's name, once its file is gone | `OK` |

**Remove a file only after it has been condemned,** since a workstation can still pick up an asset that's merely unused. Have one program do the removing, or a slower one could remove a new file that has a forgotten name.

| Anyone asks | For a listing of |
|-|-|
| `UNUSED` | the assets that can be deleted |
| `WHY asset` | a shortest chain: `hold id workstation asset` or `handoff id sender recipient asset`, and then each `link id source target`. If there's none, it's `unused asset` for each one that `CONDEMN` would take |
| `CONDEMNED` | the assets whose files are still to be removed |
| `REFERENCES workstation` | its holds, and the unfinished handoffs to and from it |
| `LINKS asset` | the links from it |
| `WORKSTATIONS` | each name, `active` or `retired`, its number of references, and the time of its last change or `never` |

A listing is `OK n` and then n lines. A rejection is `ERR word`, and [src/rejection.stet](src/rejection.stet) explains each word. The connection is closed after `ERR syntax` or a failed sign-in, and after ten idle minutes.

A rejected request changes nothing, but after `ERR uncertain` or no reply, it may have been saved. Sending `HOLD` or `PASS` again then makes a second reference, so look in `REFERENCES` first.

## Limits
An asset's name is a relative path of up to 255 printable ASCII characters, with no spaces or backslashes, and no part that's empty, `.` or `..`. A workstation's has up to 64 of `a-z 0-9 - _ .`. The quotas are a million assets and two million links, and for each workstation, 250,000 references and 10,000 unfinished handoffs that it sent.

With every quota reached and the longest names, `UNUSED` took 3 seconds and a restart 13. The worst case is to condemn all million assets as one group, which holds up other callers for a minute. That run needed 11 GB of memory, and `slow/largest.sh tmp/main 7400` repeats it.

## What's proved
These are about the functions that make the decisions, and assume that the store's tables work.
- The list of unused assets has none that a workstation or an unfinished handoff can reach, and has all the rest of the catalog, including groups that refer only to each other (reach.stet).
- A workstation's command can end only its own reference, with the very id that it gives, or a link, by its latest id. A retired workstation's commands are refused (commands.stet).
- The only operator's order that ends a reference is the one to retire its workstation (orders.stet).
- A chain that's found is really there, and an asset is called unused only if it has none (chains.stet).
- Nothing in use is condemned (deletion.stet), and no change leaves a reference or a link to an asset that's condemned or forgotten (state.stet).

That a retirement is never undone is checked on every change.

The rest is only tested: parsing, the wording of replies, sign-in and roles, quotas, that valid requests are accepted, that a chain is a shortest one, and that answered changes survive silence, races, crashes and a failing disk. So is the fact that the store never gives the same id twice, which the rule on late releases rests on.
