// A workstation's commands. Each edits a draft of the State, which is discarded if it's rejected.
import ./assets
import ./ids
import ./links
import ./names { AssetName, Id, ShownId, WorkstationName }
import ./protocol { Command }
import ./quotas { Quotas }
import ./references
import ./state { Asset, Link, LinkKey, Reference, ReferenceKey, State }
import ./workstations { is_recovering }

// Returns the reply. `new_id` sorts after all earlier ones, and names whatever the command creates.
pub fn run(
  edit state: State,
  caller: WorkstationName,
  command: Command,
  new_id: Id,
  now: Moment,
  quotas: Quotas,
) -> Text {
  // **Late releases.** Whatever a workstation sends, and whenever it arrives, the only reference
  // that it can end or change is its own one with the very id that it gives, or for WRAP, one of
  // its holds in the folder that was taken no later than that.
  claim every key: ReferenceKey {
    if (old state).references.row(key) is some(reference) {
      state.references.row(key) == reference
        or (command is :confirm(id)
          and is_named(old state, caller, id, key)
          and state.references.row(key)
            == Reference { ..reference, status: :held, confirmed_at: new_id })
        or (command is :release(id)
          and is_named(old state, caller, id, key)
          and reference.status is :held)
        or (command is :decline(id)
          and is_named(old state, caller, id, key)
          and reference.status is not :held)
        or (command is :wrap(folder, id)
          and ids.meaning(old state, id) is some(stored)
          and references.is_wrapped(old state, caller, folder, stored, key))
    }
  } by {
    cases command
  }

  // In the same way, a link ends only by an UNLINK with its latest id, from a holder of its source.
  claim every key: LinkKey {
    if (old state).links.row(key) is some(link) {
      state.links.row(key) is not none
        or (command is :unlink(source, target, id)
          and key == (source, target)
          and ids.meaning(old state, id) == link.id
          and references.holds(old state, caller, key.0))
    }
  }

  // No command changes what an id means.
  claim state.id_prefix == (old state).id_prefix

  // Only a valid command is accepted, and a valid one is refused only if the search for the
  // caller's hold misses it. That it never does is only tested, since the prover can't tell which
  // rows `under` keeps in a walk of an index.
  claim if succeeds { is_valid(old state, caller, command, quotas) }
  claim if is_valid(old state, caller, command, quotas) {
    succeeds or (fails :not_held and needs_hold(command))
  } by {
    cases command
  }

  // **No series of commands can go over a quota,** whether it's the caller's or a colleague's, or
  // over twice that while the caller is recovering.
  claim if succeeds {
    is_within(
      limit_for(old state, caller, quotas.assets),
      (old state).assets.size(),
      state.assets.size(),
    )
      and is_within(
        limit_for(old state, caller, quotas.links),
        (old state).links.size(),
        state.links.size(),
      )
  }

  claim if succeeds {
    every name: WorkstationName {
      is_within(
        limit_for(old state, caller, quotas.references_each),
        references_of(old state, name),
        references_of(state, name),
      )
    }
  } by {
    cases command
  }

  claim if succeeds {
    every name: WorkstationName {
      is_within(
        limit_for(old state, caller, quotas.handoffs_each),
        handoffs_from(old state, name),
        handoffs_from(state, name),
      )
    }
  } by {
    cases command
  }

  // An accepted command does just what it says, and its reply has the id of what it made.
  claim if succeeds {
    every key: ReferenceKey {
      state.references.row(key) == reference_after(old state, caller, command, new_id, key)
    }
  }

  claim if succeeds {
    every key: LinkKey {
      state.links.row(key) == link_after(old state, command, new_id, key)
    }
  }

  claim if succeeds {
    every name: AssetName {
      state.assets.row(name) == asset_after(old state, command, name)
    }
  }

  claim if succeeds and command is not :wrap(_, _) {
    result == if creates(command) { "OK {ids.show(state, new_id)}" } else { "OK" }
  }

  // **WRAP's count is the number of references that ended,** and a rejected one ends none.
  claim if command is :wrap(_, _) {
    if succeeds {
      result == "OK {(old state).references.size() - state.references.size()}"
    } else {
      identical(state.references, (old state).references)
    }
  }

  // No command condemns an asset or brings one back, retires a workstation, or speaks for another.
  claim identical(state.condemned, (old state).condemned)
  claim every name: WorkstationName {
    state.workstations.row(name) == (old state).workstations.row(name)
      or (name == caller and state.workstations.row(name)?.is_retired == false)
  }

  // **A workstation's recovery ends with its own READY,** and no other command starts or ends one.
  claim if succeeds {
    every name: WorkstationName {
      is_recovering(state, name)
        == (is_recovering(old state, name) and not (name == caller and command is :ready))
    }
  }

  // READY is its caller's last change, and touches no reference or link.
  claim if succeeds { state.workstations.row(caller)?.last_heard == now }
  claim if command is :ready {
    identical(state.references, (old state).references)
      and identical(state.links, (old state).links)
  }

  claim if (old state).workstations.row(caller)?.is_retired == true { fails }
  claim if succeeds and (old state).is_intact() { state.is_intact() }

  workstations.check_not_retired(state, caller)
  workstations.hear_from(edit state, caller, now)
  ids.use_up(edit state, new_id)
  allowed = if workstations.find(state, caller).is_recovering { quotas.doubled() } else { quotas }
  match command {
    :register(asset) => {
      assets.register(edit state, asset, allowed)
      references.hold(edit state, caller, asset, new_id, allowed)
      reply_with_id(state, new_id)
    }
    :hold(asset) => {
      references.hold(edit state, caller, asset, new_id, allowed)
      reply_with_id(state, new_id)
    }
    :release(id) => {
      references.release(edit state, caller, ids.resolve(state, id))
      "OK"
    }
    :wrap(folder, id) => {
      ended = references.wrap(edit state, caller, folder, ids.resolve(state, id))
      "OK {ended}"
    }
    :pass(asset, recipient) => {
      references.pass(edit state, caller, asset, recipient, new_id, allowed)
      reply_with_id(state, new_id)
    }
    :confirm(id) => {
      references.confirm(edit state, caller, ids.resolve(state, id), new_id)
      "OK"
    }
    :decline(id) => {
      references.decline(edit state, caller, ids.resolve(state, id))
      "OK"
    }
    :link(source, target) => {
      links.link(edit state, caller, source, target, new_id, allowed)
      reply_with_id(state, new_id)
    }
    :unlink(source, target, id) => {
      // A stale id is UNLINK's last reason to refuse, so it isn't refused here as the others' are.
      links.unlink(edit state, caller, source, target, ids.meaning(state, id))
      "OK"
    }
    :size(asset, bytes) => {
      assets.record_size(edit state, caller, asset, bytes)
      "OK"
    }
    :ready => {
      workstations.end_recovery(edit state, caller)
      "OK"
    }
  }
}

fn reply_with_id(state: State, id: Id) -> Text { "OK {ids.show(state, id)}" }

// ## What each command means

spec fn is_valid(state: State, caller: WorkstationName, command: Command, quotas: Quotas) -> Bool {
  can_hold_more = references_of(state, caller) < limit_for(state, caller, quotas.references_each)
  can_act(state, caller) and match command {
    :register(asset) => not state.assets.has(asset)
      and not state.condemned.has(asset)
      and state.assets.size() < limit_for(state, caller, quotas.assets)
      and can_hold_more
    :hold(asset) => assets.is_present(state, asset) and can_hold_more
    :release(id) => named_reference(state, caller, id)?.status == :held
    :wrap(folder, id) => ids.meaning(state, id) is some(stored)
      and references.is_hold_in(state, (caller, stored), folder)
    :pass(asset, recipient) => assets.is_present(state, asset)
      and references.holds(state, caller, asset)
      and can_act(state, recipient)
      and references_of(state, recipient) < limit_for(state, caller, quotas.references_each)
      and handoffs_from(state, caller) < limit_for(state, caller, quotas.handoffs_each)
    :confirm(id) => named_reference(state, caller, id) is not none
    :decline(id) => named_reference(state, caller, id)?.status is some(:in_transit(_))
    :link(source, target) => assets.is_present(state, source)
      and references.holds(state, caller, source)
      and assets.is_present(state, target)
      and (state.links.size() < limit_for(state, caller, quotas.links)
        or state.links.has((source, target)))
    :unlink(source, target, id) => assets.is_present(state, source)
      and references.holds(state, caller, source)
      and ids.meaning(state, id) is some(stored)
      and state.links.row((source, target))?.id == stored
    :size(asset, _) => assets.is_present(state, asset) and references.holds(state, caller, asset)
    :ready => true
  }
}

// A recovering workstation can do all that an active one can.
spec fn can_act(state: State, name: WorkstationName) -> Bool {
  state.workstations.row(name)?.is_retired == false
}

spec fn limit_for(state: State, caller: WorkstationName, quota: Int) -> Int {
  if is_recovering(state, caller) { 2 * quota } else { quota }
}

// A count that was saved under a higher quota may stay over this one, but it can't rise.
spec fn is_within(quota: Int, before: Int, after: Int) -> Bool { after <= max(quota, before) }

spec fn references_of(state: State, holder: WorkstationName) -> Int {
  state.references.count_under(holder)
}

spec fn handoffs_from(state: State, sender: WorkstationName) -> Int {
  state.references.count_by(it => it.sender, sender)
}

// The key is that of the caller's own reference with the id that it gave.
spec fn is_named(state: State, caller: WorkstationName, id: ShownId, key: ReferenceKey) -> Bool {
  key.0 == caller and ids.meaning(state, id) == key.1
}

spec fn named_reference(state: State, caller: WorkstationName, id: ShownId) -> Reference? {
  state.references.row((caller, try ids.meaning(state, id)))
}

spec fn creates(command: Command) -> Bool {
  command is :register(_) | :hold(_) | :pass(_, _) | :link(_, _)
}

spec fn needs_hold(command: Command) -> Bool {
  command is :pass(_, _) | :link(_, _) | :unlink(_, _, _) | :size(_, _)
}

spec fn asset_after(before: State, command: Command, name: AssetName) -> Asset? {
  match command {
    :register(asset) if asset == name => Asset { bytes: none }
    :size(asset, bytes) if asset == name => Asset { bytes }
    else => before.assets.row(name)
  }
}

spec fn reference_after(
  before: State,
  caller: WorkstationName,
  command: Command,
  new_id: Id,
  key: ReferenceKey,
) -> Reference? {
  match command {
    :register(asset) | :hold(asset) if key == (caller, new_id) => Reference { asset, status: :held }
    :pass(asset, recipient) if key == (recipient, new_id) => Reference {
      asset,
      status: :in_transit(caller),
    }
    :confirm(id)
      if is_named(before, caller, id, key)
        and before.references.row(key)?.status != :held => Reference {
          asset: (try before.references.row(key)).asset,
          status: :held,
          confirmed_at: new_id,
        }
    :release(id) | :decline(id) if is_named(before, caller, id, key) => none
    :wrap(folder, id)
      if ids.meaning(before, id) is some(stored)
        and references.is_wrapped(before, caller, folder, stored, key) => none
    else => before.references.row(key)
  }
}

spec fn link_after(before: State, command: Command, new_id: Id, key: LinkKey) -> Link? {
  match command {
    :link(source, target) if key == (source, target) => Link { id: new_id }
    :unlink(source, target, _) if key == (source, target) => none
    else => before.links.row(key)
  }
}
