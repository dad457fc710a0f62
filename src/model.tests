// A slow, plain model of the commands, orders and queries, which shares none of their code.
import ./listings { Edge, Root }
import ./quotas { Quotas }

// The model's studio is small, so that drawn requests often name the same things.
pub const stations: [Str] = ["ann", "bo", "cy"]
pub const files: [Str] = ["a", "a/b", "a/c", "a/d/e", "a.b/c", "ab"]
pub const folder_names: [Str] = ["/", "a.b/", "a/", "a/d/", "ab/"]

pub table children_of(folder: Str) -> List<Text> {
  "/"  => ["a.b/", "a/"]
  "a/" => ["a/d/"]
  else => []
}

pub data Model {
  quotas: Quotas = Quotas {},
  assets: Set<Text> = Set(),
  condemned: Set<Text> = Set(),
  sizes: Map<Text, Int> = Map(),
  retired: Set<Text> = Set(),
  recovering: Set<Text> = Set(),
  roots: List<Root> = [],  // The holds are in the order that they were taken.
  edges: List<Edge> = [],
  given_ids: Set<Text> = Set(),
}

pub fn Model.holds(self, caller: Str, asset: Str) -> Bool {
  @roots.any(root => root.holder == caller and root.asset == asset and root.sender is none)
}

// Returns the fewest links from one of `starts` to the asset.
pub fn Model.distance(self, starts: [Text], asset: Str) -> Int? {
  var reached = Set.of(starts)
  for distance in 0..files.size {
    if reached.has(asset) { return distance }
    reached.extend(@edges.filter(edge => reached.has(edge.source)).map(edge => edge.target))
  }

  none
}

pub fn Model.depth(self, asset: Str) -> Int? { @distance(@roots.map(root => root.asset), asset) }

pub fn is_inside(asset: Str, folder: Str) -> Bool { folder == "/" or asset.starts_with(folder) }

pub fn Model.unused(self) -> List<Text> {
  @assets.keys().filter(asset => @depth(asset) is none).sorted()
}

// Returns each count that has a quota, along with that quota.
fn Model.counts(self) -> List<(Int, Int)> {
  var counts: List<(Int, Int)> = [(@assets.size, @quotas.assets), (@edges.size, @quotas.links)]
  for name in stations {
    counts.push((@roots.count(root => root.holder == name), @quotas.references_each))
    counts.push((@roots.count(root => root.sender == name), @quotas.handoffs_each))
  }

  counts
}

// Returns whether the request should be accepted.
pub fn Model.command(edit self, caller: Str, line: Str, new_id: Str) -> Bool {
  var after = copy self
  if not after.command_without_quotas(caller, line, new_id) { return false }
  before = @counts()
  for i, (count, quota) in after.counts() {
    limit = if @recovering.has(caller) { 2 * quota } else { quota }
    if count > before[i].0 and count > limit { return false }
  }

  self = after
  true
}

fn Model.command_without_quotas(edit self, caller: Str, line: Str, new_id: Str) -> Bool {
  if @retired.has(caller) { return false }
  match line.words().list() {
    ["REGISTER", asset] if not @assets.has(asset) and not @condemned.has(asset) => {
      @assets.add(asset)
      @roots.push(Root { id: new_id, holder: caller, asset })
    }
    ["HOLD", asset] if @assets.has(asset) => @roots.push(Root { id: new_id, holder: caller, asset })
    ["PASS", asset, holder] if @holds(caller, asset) and not @retired.has(holder) =>
      @roots.push(Root { id: new_id, holder, asset, sender: caller })
    ["LINK", source, target] if @holds(caller, source) and @assets.has(target) => {
      @edges.retain(edge => edge.source != source or edge.target != target)
      @edges.push(Edge { id: new_id, source, target })
    }
    ["UNLINK", source, target, id] if @holds(caller, source) => {
      at = @edges.find(Edge { id, source, target }) else return false
      _ = @edges.remove(at)
    }
    ["SIZE", asset, bytes] if @holds(caller, asset) =>
      @sizes[asset] = bytes.to_int() else panic("the test sends a number")
    ["WRAP", folder, id] => {
      own = @roots.filter(root => root.holder == caller and root.sender is none)
      gathered = own.filter(root => is_inside(root.asset, folder)).map(root => root.id)
      last = gathered.find(id) else return false
      @roots.retain(root => not gathered[..last + 1].has(root.id))
    }
    ["READY"] => _ = @recovering.swap_remove(caller)
    [verb, id] => {
      at = @roots.find_where(root => root.id == id and root.holder == caller) else return false
      match (verb, @roots[at].sender is none) {
        ("CONFIRM", true) => {}
        ("CONFIRM", false) => {
          handoff = @roots.remove(at)
          @roots.push(Root { ..handoff, sender: none })
        }
        ("RELEASE", true) | ("DECLINE", false) => _ = @roots.remove(at)
        else => return false
      }
    }
    else => return false
  }

  true
}

pub fn Model.order(edit self, line: Str) -> Bool {
  match line.words().list() {
    ["RETIRE", name] => {
      @retired.add(name)
      @recovering.swap_remove(name)
      @roots.retain(root => root.holder != name)
    }
    ["CONDEMN" | "SWEEP", _] if not @recovering.is_empty() => return false
    ["CONDEMN", asset] if @assets.has(asset) and @depth(asset) is none => {
      @condemn(@assets.filter(user => @distance([user], asset) is not none))
    }
    ["SWEEP", folder] => @condemn(Set.of(@swept(folder)))
    ["FORGET", asset] if @condemned.has(asset) => {
      @condemned.swap_remove(asset)
      @sizes.swap_remove(asset)
    }
    else => return false
  }

  true
}

pub fn Model.swept(self, folder: Str) -> List<Text> {
  outside = @assets.keys().filter(asset => not is_inside(asset, folder))
  @unused().filter(asset => is_inside(asset, folder) and @distance(outside, asset) is none)
}

fn Model.condemn(edit self, group: Set<Text>) {
  @assets.remove_all(group)
  @condemned.add_all(group)
  @edges.retain(edge => not group.has(edge.source))
}

pub fn Model.status(self, name: Str) -> Str {
  if @recovering.has(name) {
    "recovering"
  } else if @retired.has(name) {
    "retired"
  } else {
    "active"
  }
}

pub fn Model.bytes(self, assets: [Text]) -> Int { assets.sum(asset => @sizes.get(asset) else 0) }

pub fn Model.all_inside(self, folder: Str) -> List<Text> {
  (@assets.keys() + @condemned.keys()).filter(asset => is_inside(asset, folder))
}

pub fn Model.space_line(self, folder: Str) -> Text {
  inside = @all_inside(folder)
  used = @bytes(inside.filter(asset => @depth(asset) is not none))
  condemned = @bytes(inside.filter(asset => @condemned.has(asset)))
  unsized = inside.count(asset => not @sizes.has(asset))
  "{folder} {used} {@bytes(inside) - used - condemned} {condemned} {unsized}"
}
