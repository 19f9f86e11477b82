// Joins pieces into larger ones, for as long as each can still move in one weekend.
import graph { UnionFind }
import ./calendar { WeekendSet }
import ./drive { Drive, FolderId, Load, loads_add_up }
import ./packing { Piece, are_apart, can_move_as_one }
import ./rules { Terms }
import ./ties { Needs }

// What a set of joined pieces asks of its weekend. Its folders lie from `first` to `last`.
data Demand { load: Load, open: Frozen<WeekendSet>, first: FolderId, last: FolderId }

// Some sets that could move together, and that stay apart unless the draft is committed. `roots`
// has the root of each, and `start` is one of those.
data Draft { start: Size, roots: Set<Size>, demand: Demand, members: ProofOnly<List<FolderId>> }

// What was last found out about a branch. Sets only grow, so it never comes to ask for less.
type Branch = joined | apart(Demand) | unjoinable

pub type Joiner {
  drive: read Drive,
  terms: read Terms,
  // Each folder's first piece. A folder that can't move has none, and joins nothing.
  piece_of: List<Size?>,
  sets: UnionFind,
  // By piece. Only the entry for the root of a set is up to date.
  demands: List<Demand>,
  // Many links may lead to one large branch, or pass it. These two save searching it for each.
  branches: Map<FolderId, Branch> = Map(),
  tried_needs: Set<Needs> = Set(),  // Each folder is given as the first of its set.
  // The folders that each of `demands` is for.
  members: ProofOnly<List<List<FolderId>>>,
}
  claim @piece_of.size == @drive.folders.size and @members.size == @demands.size
  claim every piece in @piece_of {
    if piece is some(at) { at < @demands.size }
  }
  claim every at, folders in @members {
    if @sets.smallest_in_set(at) == at {
      every id: FolderId { folders.has(id) == is_in_set(@piece_of, @sets, id, at) }
    }
  }
  // However pieces are joined, each set can still move in one weekend.
  claim every at, demand in @demands {
    can_move_as_one(@drive, @terms, @members[at], demand.load, demand.open.value)
  }

spec fn is_in_set(piece_of: [Size?], sets: UnionFind, folder: Int, root: Int) -> Bool {
  piece_of.get(folder) is some(some(piece)) and sets.smallest_in_set(piece) == root
}

pub fn Joiner.new(drive: Drive, terms: Terms, pieces: [Piece]) -> Joiner {
  proved require are_apart(pieces) and every piece in pieces { piece.can_move(drive, terms) }

  var piece_of: List<Size?> = List.filled(drive.folders.size, none)
  for at, piece in pieces {
    invariant every id, found in piece_of {
      if found is some(done) { done < at and pieces[done].folders.has(id) }
    }

    invariant every done in 0..at {
      every id in pieces[done].folders { piece_of[id] == done }
    }

    for folder in piece.folders { piece_of[folder] = at }
  }

  demands = pieces.map(piece => Demand {
    load: piece.load,
    open: piece.open,
    first: piece.folders.min() else panic("a piece has a folder"),
    last: piece.folders.max() else panic("a piece has a folder"),
  })

  spec members = pieces.map(piece => piece.folders)
  Joiner { drive, terms, piece_of, sets: UnionFind.new(), demands, members: proof_only(members) }
}

// The draft is for just the folders in its sets, and they can move in one weekend.
spec fn Joiner.can_commit(self, draft: Draft) -> Bool {
  draft.roots.has(draft.start)
    and (every root in draft.roots { root < @demands.size and @sets.smallest_in_set(root) == root })
    and (every id: FolderId {
      draft.members.has(id)
        == (@piece_of.get(id) is some(some(piece))
          and draft.roots.has(@sets.smallest_in_set(piece)))
    })
    and can_move_as_one(@drive, @terms, draft.members, draft.demand.load, draft.demand.open.value)
}

// Adds the folder's set to the draft, or else changes nothing and returns false.
fn Joiner.add(edit self, edit draft: Draft, folder: FolderId) -> Bool {
  proved require @can_commit(draft)
  claim @can_commit(draft)

  root = @sets.find(@piece_of[folder] else return false)
  if draft.roots.has(root) { return true }
  demand = draft.demand.plus(@demands[root])
  if not demand.is_possible(@terms.limits) { return false }
  proof loads_add_up(@drive, draft.members, @members[root], draft.members + @members[root])
  draft.roots.add(root)
  draft.demand = demand
  draft.members = proof_only(draft.members + @members[root])
  true
}

// Adds the first folder in the branch of `head` that can move with the draft, if there is one.
fn Joiner.add_any_of(edit self, edit draft: Draft, head: FolderId) -> Bool {
  proved require @can_commit(draft)
  claim @can_commit(draft)

  for folder in head..@drive.folders[head].end {
    if @add(edit draft, folder) { return true }
  }

  false
}

// Returns a draft of the sets of all these folders, if they can move together.
fn Joiner.draft(edit self, folders: [FolderId]) -> Draft? {
  require not folders.is_empty()
  claim if result is some(draft) { @can_commit(draft) }

  start = @sets.find(try @piece_of[folders[0]])
  var draft = Draft {
    start,
    roots: Set.of([start]),
    demand: @demands[start],
    members: proof_only(@members[start]),
  }

  for folder in folders[1..] {
    invariant @can_commit(draft)

    if not @add(edit draft, folder) { return none }
  }

  draft
}

// The same for a whole branch.
fn Joiner.draft_branch(edit self, head: FolderId) -> Draft? {
  claim if result is some(draft) { @can_commit(draft) }

  match @branches.get(head) {
    some(:joined) => return @draft([head])
    some(:unjoinable) => return none
    some(:apart(_)) | none => {}
  }

  draft = @draft(@drive.branch(head))
  @branches[head] = match draft {
    some(found) => if found.roots.size == 1 { :joined } else { :apart(found.demand) }
    none => :unjoinable
  }

  draft
}

// Joins the draft's sets into one.
fn Joiner.commit(edit self, draft: Draft) {
  proved require @can_commit(draft)

  start = draft.start
  spec before = @sets
  for root in draft.roots {
    invariant 0 <= @sets.smallest_in_set(start) <= start
      and draft.roots.has(@sets.smallest_in_set(start))
    invariant @sets.smallest_in_set(start) == start or not _rest.has(@sets.smallest_in_set(start))
    invariant every at in 0..@demands.size {
      was = before.smallest_in_set(at)
      is_joined = was == start or (draft.roots.has(was) and not _rest.has(was))
      @sets.smallest_in_set(at) == if is_joined { @sets.smallest_in_set(start) } else { was }
    }

    _ = @sets.union(start, root)
  }

  joined = @sets.find(start)
  @demands[joined] = draft.demand
  @members = proof_only(@members.with_item_at(joined, draft.members))
}

fn Demand.plus(self, other: Demand) -> Demand {
  Demand {
    load: @load.plus(other.load),
    open: Frozen.of(@open.intersection(other.open.value)),
    first: min(@first, other.first),
    last: max(@last, other.last),
  }
}

fn Demand.is_possible(self, limits: Load) -> Bool { @load.fits(limits) and not @open.is_empty() }

// Keeps a symbolic link working, if all that it needs can move at once. Otherwise it joins nothing,
// since a part would only crowd out other links.
pub fn Joiner.join_needs(edit self, needs: Needs) {
  var draft = @draft(needs.folders) else return
  firsts = draft.roots.map(root => @demands[root].first).sorted()
  if not @tried_needs.add(Needs { ..needs, folders: firsts }) { return }

  if needs.branch is some(head) {
    if @is_known_to_clash(head, draft.demand) { return }
    draft = @draft_branch(head) else return
    for folder in needs.folders {
      if not @add(edit draft, folder) { return }
    }
  }

  for head in needs.passed {
    if not @add_any_of(edit draft, head) { return }
  }

  @commit(draft)
}

// Whether an earlier search of a branch shows that it can't move with `other`. The two demands
// only add up if they share no folder.
fn Joiner.is_known_to_clash(self, head: FolderId, other: Demand) -> Bool {
  is_outside = other.last < head or other.first >= @drive.folders[head].end
  is_outside
    and @branches.get(head) is some(:apart(branch))
    and not branch.plus(other).is_possible(@terms.limits)
}

// Keeps each branch whole if it can. One that can't is split into its folder's own files and its
// subfolders' branches, which are tried in turn.
pub fn Joiner.join_branches(edit self) {
  var head: FolderId = 0
  while head < @drive.folders.size {
    if @draft_branch(head) is some(draft) {
      @commit(draft)
      head = @drive.folders[head].end
    } else {
      head += 1
    }
  }
}

// The pieces as they now are, each with its folders in order.
pub fn Joiner.pieces(edit self) -> List<Piece> {
  claim every piece in result { piece.can_move(@drive, @terms) }

  spec before = @sets
  var by_root = Map<Size, Piece>()
  for folder, first_piece in @piece_of {
    invariant every at in 0..@demands.size {
      @sets.smallest_in_set(at) == before.smallest_in_set(at)
    }

    invariant every id in 0..folder {
      if @piece_of[id] is some(at) { by_root.has(before.smallest_in_set(at)) }
    }

    invariant every root, piece in by_root {
      @demands.get(root) is some(demand)
        and before.smallest_in_set(root) == root
        and piece.load == demand.load
        and piece.open == demand.open
        and every id: FolderId {
          piece.folders.has(id) == (id < folder and @members[root].has(id))
        }
    }

    root = @sets.find(first_piece else continue)
    demand = @demands[root]
    edit piece =
      by_root.get_or_insert(root, Piece { folders: [], load: demand.load, open: demand.open })
    piece.folders.push(folder)
  }

  by_root.values()
}
