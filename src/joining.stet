// Joins pieces into larger ones, for as long as each can still move in one weekend.
import graph { UnionFind }
import ./calendar { WeekendSet }
import ./drive { Drive, FolderId, Load, loads_add_up }
import ./packing { Piece, are_apart, can_move_as_one }
import ./rules { Terms }
import ./ties { Needs }

// What a set of joined pieces asks of its weekend.
data Demand { load: Load, open: Frozen<WeekendSet> }

pub type Joiner {
  drive: read Drive,
  terms: read Terms,
  // Each folder's first piece. A folder that can't move has none, and joins nothing.
  piece_of: List<Size?>,
  sets: UnionFind,
  // By piece. Only the entry for the root of a set is up to date.
  demands: List<Demand>,
  // Whether each branch that was tried could be joined. Sets only grow, so the answer is final.
  tried_branches: Map<FolderId, Bool> = Map(),
  // The same goes for each set, by its root, that has looked for a partner in a branch.
  tried_passes: Set<(Size, FolderId)> = Set(),
  // The folders that each of `demands` is for.
  members: ProofOnly<List<List<FolderId>>>,
}
  claim @piece_of.size == @drive.folders.size and @members.size == @demands.size
  claim every piece in @piece_of {
    if piece is some(at) { at < @demands.size }
  }
  claim every at, folders in @members {
    if @sets.smallest_in_set(at) == at {
      every id: FolderId { folders.has(id) == is_in_set(@piece_of, @sets, id, at) }
    }
  }
  // However pieces are joined, each set can still move in one weekend.
  claim every at, demand in @demands {
    can_move_as_one(@drive, @terms, @members[at], demand.load, demand.open.value)
  }

spec fn is_in_set(piece_of: [Size?], sets: UnionFind, folder: Int, root: Int) -> Bool {
  piece_of.get(folder) is some(some(piece)) and sets.smallest_in_set(piece) == root
}

pub fn Joiner.new(drive: Drive, terms: Terms, pieces: [Piece]) -> Joiner {
  proved require are_apart(pieces) and every piece in pieces { piece.can_move(drive, terms) }

  var piece_of: List<Size?> = List.filled(drive.folders.size, none)
  for at, piece in pieces {
    invariant every id, found in piece_of {
      if found is some(done) { done < at and pieces[done].folders.has(id) }
    }

    invariant every done in 0..at {
      every id in pieces[done].folders { piece_of[id] == done }
    }

    for folder in piece.folders { piece_of[folder] = at }
  }

  demands = pieces.map(piece => Demand { load: piece.load, open: piece.open })
  spec members = pieces.map(piece => piece.folders)
  Joiner { drive, terms, piece_of, sets: UnionFind.new(), demands, members: proof_only(members) }
}

// Joins the pieces of all these folders, or else changes nothing and returns false.
fn Joiner.join(edit self, folders: [FolderId]) -> Bool {
  require not folders.is_empty()

  first = @sets.find(@piece_of[folders[0]] else return false)
  var roots = Set.of([first]), demand = @demands[first]
  spec before = @sets
  spec var members = @members[first]
  for folder in folders[1..] {
    invariant every at in 0..@demands.size {
      @sets.smallest_in_set(at) == before.smallest_in_set(at)
    }

    invariant roots.has(first)
    invariant every root in roots {
      root < @demands.size and before.smallest_in_set(root) == root
    }

    invariant every id: FolderId {
      members.has(id)
        == (@piece_of.get(id) is some(some(piece)) and roots.has(before.smallest_in_set(piece)))
    }

    invariant can_move_as_one(@drive, @terms, members, demand.load, demand.open.value)

    root = @sets.find(@piece_of[folder] else return false)
    if roots.has(root) { continue }
    roots.add(root)
    demand = demand.plus(@demands[root])
    proof loads_add_up(@drive, members, @members[root], members + @members[root])
    spec members += @members[root]
    if not demand.load.fits(@terms.limits) or demand.open.is_empty() { return false }
  }

  for root in roots {
    invariant 0 <= @sets.smallest_in_set(first) <= first and roots.has(@sets.smallest_in_set(first))
    invariant @sets.smallest_in_set(first) == first or not _rest.has(@sets.smallest_in_set(first))
    invariant every at in 0..@demands.size {
      was = before.smallest_in_set(at)
      is_joined = was == first or (roots.has(was) and not _rest.has(was))
      @sets.smallest_in_set(at) == if is_joined { @sets.smallest_in_set(first) } else { was }
    }

    _ = @sets.union(first, root)
  }

  joined = @sets.find(first)
  @demands[joined] = demand
  @members = proof_only(@members.with_item_at(joined, members))
  true
}

fn Demand.plus(self, other: Demand) -> Demand {
  Demand { load: @load.plus(other.load), open: Frozen.of(@open.intersection(other.open.value)) }
}

fn Joiner.join_branch(edit self, head: FolderId) -> Bool {
  if @tried_branches.get(head) is some(is_joined) { return is_joined }
  branch: List<FolderId> = List.filled_by(@drive.folders[head].end - head, at => head + at)
  is_joined = @join(branch)
  @tried_branches[head] = is_joined
  is_joined
}

// Keeps a symbolic link working, if all that it needs can move at once.
pub fn Joiner.join_needs(edit self, needs: Needs) {
  var folders = needs.folders
  if needs.branch is some(head) {
    if not @join_branch(head) { return }
    folders.push(head)
  }

  if not @join(folders) { return }
  for head in needs.passed { @join_any_of(folders[0], head) }
}

// Joins `folder` to the first folder in the branch of `head` that it can move with.
fn Joiner.join_any_of(edit self, folder: FolderId, head: FolderId) {
  root = @sets.find(@piece_of[folder] else return)
  if @tried_passes.has((root, head)) { return }
  @tried_passes.add((root, head))
  for other in head..@drive.folders[head].end {
    if @join([folder, other]) { return }
  }
}

// Keeps each branch whole if it can. One that can't is split into its folder's own files and its
// subfolders' branches, which are tried in turn.
pub fn Joiner.join_branches(edit self) {
  var head: FolderId = 0
  while head < @drive.folders.size {
    head = if @join_branch(head) { @drive.folders[head].end } else { head + 1 }
  }
}

// The pieces as they now are.
pub fn Joiner.pieces(edit self) -> List<Piece> {
  claim every piece in result { piece.can_move(@drive, @terms) }

  spec before = @sets
  var by_root = Map<Size, Piece>()
  for folder, first_piece in @piece_of {
    invariant every at in 0..@demands.size {
      @sets.smallest_in_set(at) == before.smallest_in_set(at)
    }

    invariant every id in 0..folder {
      if @piece_of[id] is some(at) { by_root.has(before.smallest_in_set(at)) }
    }

    invariant every root, piece in by_root {
      @demands.get(root) is some(demand)
        and before.smallest_in_set(root) == root
        and piece.load == demand.load
        and piece.open == demand.open
        and every id: FolderId {
          piece.folders.has(id) == (id < folder and @members[root].has(id))
        }
    }

    root = @sets.find(first_piece else continue)
    demand = @demands[root]
    edit piece =
      by_root.get_or_insert(root, Piece { folders: [], load: demand.load, open: demand.open })
    piece.folders.push(folder)
  }

  by_root.values()
}
