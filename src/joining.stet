// Joins pieces into larger ones, for as long as each can still move in one weekend.
import graph { UnionFind }
import ./calendar { WeekendSet }
import ./drive { Drive, FolderId, Load }
import ./packing { Piece }
import ./ties { Needs }

// What a set of joined pieces asks of its weekend.
data Demand { load: Load, open: Frozen<WeekendSet> }

pub type Joiner {
  limits: Load,
  // Each folder's first piece. A folder that can't move has none, and joins nothing.
  piece_of: List<Size?>,
  sets: UnionFind,
  // By piece. Only the entry for the root of a set is up to date.
  demands: List<Demand>,
  // Whether each branch that was tried could be joined. Sets only grow, so the answer is final.
  tried_branches: Map<FolderId, Bool> = Map(),
}

pub fn Joiner.new(drive: Drive, pieces: [Piece], limits: Load) -> Joiner {
  var piece_of: List<Size?> = List.filled(drive.folders.size, none)
  for at, piece in pieces {
    for folder in piece.folders { piece_of[folder] = at }
  }

  demands = pieces.map(piece => Demand { load: piece.load, open: piece.open })
  Joiner { limits, piece_of, sets: UnionFind.new(), demands }
}

// Joins the pieces of all these folders, or else changes nothing and returns false.
fn Joiner.join(edit self, folders: [FolderId]) -> Bool {
  require not folders.is_empty()

  first = @sets.find(@piece_of[folders[0]] else return false)
  var roots = Set.of([first]), demand = @demands[first]
  for folder in folders[1..] {
    root = @sets.find(@piece_of[folder] else return false)
    if roots.has(root) { continue }
    roots.add(root)
    demand = demand.plus(@demands[root])
    if not demand.load.fits(@limits) or demand.open.is_empty() { return false }
  }

  for root in roots { _ = @sets.union(first, root) }
  joined = @sets.find(first)
  @demands[joined] = demand
  true
}

fn Demand.plus(self, other: Demand) -> Demand {
  Demand { load: @load.plus(other.load), open: Frozen.of(@open.intersection(other.open.value)) }
}

fn Joiner.join_branch(edit self, drive: Drive, head: FolderId) -> Bool {
  if @tried_branches.get(head) is some(is_joined) { return is_joined }
  branch: List<FolderId> = List.filled_by(drive.folders[head].end - head, at => head + at)
  is_joined = @join(branch)
  @tried_branches[head] = is_joined
  is_joined
}

// Keeps a symbolic link working, if all that it needs can move at once.
pub fn Joiner.join_needs(edit self, drive: Drive, needs: Needs) {
  var folders = needs.folders
  if needs.branch is some(head) {
    if not @join_branch(drive, head) { return }
    folders.push(head)
  }

  _ = @join(folders)
}

// Keeps each branch whole if it can. One that can't is split into its folder's own files and its
// subfolders' branches, which are tried in turn.
pub fn Joiner.join_branches(edit self, drive: Drive) {
  var head: FolderId = 0
  while head < drive.folders.size {
    head = if @join_branch(drive, head) { drive.folders[head].end } else { head + 1 }
  }
}

// The pieces as they now are.
pub fn Joiner.pieces(edit self) -> List<Piece> {
  var by_root = Map<Size, Piece>()
  for folder, first_piece in @piece_of {
    root = @sets.find(first_piece else continue)
    demand = @demands[root]
    edit piece =
      by_root.get_or_insert(root, Piece { folders: [], load: demand.load, open: demand.open })
    piece.folders.push(folder)
  }

  by_root.values()
}
