// The stored data, and the rules that every change to it has to follow.
import server/saved_state
import server/store
import ./hold_order
import ./ids
import ./names { AssetName, FileSize, Id, WorkstationName }
import ./workstations { Workstation }

// The server never sees an asset's file. Its name is the row's key, and its size is the last that a
// workstation gave, or none if it's unsized.
pub data Asset { bytes: FileSize? = none }

// A reference is stored under the workstation that it belongs to.
pub type ReferenceKey = (WorkstationName, Id)

// A handoff is a reference that belongs to its recipient from the moment that it's announced. So
// there's no gap between the sender letting go and the recipient confirming.
pub type Status = held | in_transit(sender: WorkstationName)

pub data Reference {
  asset: AssetName,
  status: Status,

  // A handoff keeps its id when it becomes a hold, so that id doesn't say when the hold was taken.
  // This is the one that its first CONFIRM used up. No caller ever sees it.
  confirmed_at: Id? = none,
}

// Returns the place of the hold with this id in the order that holds were taken.
pub fn Reference.taken_at(self, id: Id) -> Id { @confirmed_at else id }

pub spec fn Reference.is_hold_on(self, asset: AssetName) -> Bool {
  @status is :held and @asset == asset
}

pub data ReferenceIndexes { asset: store.Index<AssetName>, sender: store.Index<WorkstationName> }

pub ReferenceIndexes is store.Indexes<ReferenceKey, Reference> {
  fn add_keys(edit self, _key: ReferenceKey, reference: Reference) {
    @asset.add(reference.asset)
    if reference.status is :in_transit(sender) { @sender.add(sender) }
  }
}

// The first asset uses the second, as a scene uses a frame.
pub type LinkKey = (AssetName, AssetName)

pub data Link { id: Id }

pub data LinkIndexes { target: store.Index<AssetName> }

pub LinkIndexes is store.Indexes<LinkKey, Link> {
  fn add_keys(edit self, key: LinkKey, _link: Link) { @target.add(key.1) }
}

pub data State {
  workstations: store.Table<WorkstationName, Workstation> = store.Table(),
  assets: store.Table<AssetName, Asset> = store.Table(),
  references: store.Table<ReferenceKey, Reference, store.InMemory, ReferenceIndexes> =
    store.Table(),
  links: store.Table<LinkKey, Link, store.InMemory, LinkIndexes> = store.Table(),

  // These have left the catalog in `assets`, and their files are being removed.
  condemned: store.Table<AssetName, Asset> = store.Table(),

  // Ids only rise, so this one stands for all that have been used.
  last_id: Text = "",

  // Callers see each stored id with this in front. It's empty until the first restore.
  id_prefix: Text = "",
}

pub State is store.Tables

// No reference or link involves an asset that has been condemned or forgotten.
pub spec fn State.is_intact(self) -> Bool {
  (every key: ReferenceKey {
    if @references.row(key) is some(reference) { @assets.row(reference.asset) is not none }
  })
    and (every key: LinkKey {
      if @links.row(key) is not none {
        @assets.row(key.0) is not none and @assets.row(key.1) is not none
      }
    })
    and every name: AssetName { @assets.row(name) is none or @condemned.row(name) is none }
}

pub proof fn new_state_is_intact() { claim State {}.is_intact() }

pub const database = saved_state.Database<State>.new()

pub State is saved_state.Stored {
  // This runs after every change, and nothing is saved if a rule is broken.
  fn rules(before: State, after: State, edit tx: saved_state.Tx) {
    references_have_assets = after.references.all_new_values(
      before.references,
      reference => reference.asset,
      asset => after.assets.has(asset),
    )
    tx.guard_rule("a new reference is to an asset in the catalog", references_have_assets)

    retirement_is_final = after.workstations.all_old_rows(
      before.workstations,
      workstation => not workstation.is_retired,
    )
    tx.guard_rule("a retired workstation stays as it is", retirement_is_final)

    links_have_assets = after.links.all_changes(before.links, (key, _, link) => {
      link is none or (after.assets.has(key.0) and after.assets.has(key.1))
    })

    tx.guard_rule("a new link is between assets in the catalog", links_have_assets)

    nothing_dangles = after.assets.all_changes(before.assets, (name, _, asset) => {
      asset is not none or was_detached(before, after, name)
    })

    tx.guard_rule("an asset leaves the catalog only with no references or links", nothing_dangles)

    silence_is_safe = after.references.all_changes(before.references, (key, earlier, _) => {
      earlier is none
        or after.has_just_heard(key.0, tx.now)
        or after.workstations.get(key.0)?.is_retired == true
    })

    kept_silence_is_safe =
      tx.keeps_rule("a silent workstation keeps its references until it's retired", silence_is_safe)
    proved require kept_silence_is_safe

    kept_ids_fresh = tx.keeps_rule("no id is given twice", ids.are_fresh(before, after))
    proved require kept_ids_fresh

    // Every change has to prove these, apart from the tests that break a rule on purpose.
    if not tx.skips_proof {
      proved require if before.is_intact() { after.is_intact() }
      proved require ids.only_rise(before, after)
      proved require ids.only_restores_renew(before, after)
      proved require hold_order.is_kept(before, after)
      proved require only_holders_unlink(before, after, tx.now)
      proved require if before.is_intact() { none_is_reprieved(before, after) }
      proved require none_is_condemned_in_recovery(before, after)
      proved require silence_ends_no_recovery(before, after, tx.now)
    }
  }
}

fn State.has_just_heard(self, name: WorkstationName, now: Moment) -> Bool {
  @workstations.get(name)?.last_heard == now
}

// A link that vanished would lose a file just as a reference would. So while its source stays in
// the catalog, it only ends on the word of a workstation that holds the source.
spec fn only_holders_unlink(before: State, after: State, now: Moment) -> Bool {
  every key: LinkKey {
    if before.links.has(key) and not after.links.has(key) and after.assets.has(key.0) {
      any hold: ReferenceKey {
        before.references.row(hold) is some(reference)
          and reference.is_hold_on(key.0)
          and after.has_just_heard(hold.0, now)
      }
    }
  }
}

// A condemned asset has to be forgotten before its name can be in the catalog again.
spec fn none_is_reprieved(before: State, after: State) -> Bool {
  every name: AssetName { not (before.condemned.has(name) and after.assets.has(name)) }
}

// While the server may not know all that's in use, no asset is condemned or leaves the catalog.
spec fn none_is_condemned_in_recovery(before: State, after: State) -> Bool {
  not workstations.is_any_recovering(before) or every name: AssetName {
    (after.assets.has(name) or not before.assets.has(name))
      and (before.condemned.has(name) or not after.condemned.has(name))
  }
}

// A workstation goes on recovering until it's heard from or retired.
spec fn silence_ends_no_recovery(before: State, after: State, now: Moment) -> Bool {
  every name: WorkstationName {
    if workstations.is_recovering(before, name) and not workstations.is_recovering(after, name) {
      after.has_just_heard(name, now) or after.workstations.row(name)?.is_retired == true
    }
  }
}

// Returns whether all the references and links that an asset had are gone. It walks the indexes of
// `before`, since counting in one that has just lost many rows takes time for each of them.
fn was_detached(before: State, after: State, asset: AssetName) -> Bool {
  references = before.references.all_with_key(it => it.asset, asset).keys()
  links = before.links.all().under(asset).keys()
    + before.links.all_with_key(it => it.target, asset).keys()
  not references.any(key => after.references.has(key))
    and not links.any(key => after.links.has(key))
}
