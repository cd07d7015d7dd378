// Finds out whether a folder shares a file's bytes with the level around it, at any path.
import ./overlap { has_nonempty_file, is_nonempty_file, shares_content }
import ./recognition { may_be_backup }
import ./tree { ContentId, Ends, FolderId, Tree }

// The first and the last folder that have some content. The folders within any one are a run, so
// if a folder outside it has the content, one of these two is outside it.
data Span { first: FolderId, last: FolderId }

// What the files below `outer` hold, wherever they are. It leaves out what may be a backup of
// `outer`, since that has the bytes of any subfolder. A folder is visited only when a question
// needs it, and only once, however many questions there are.
pub type Inventory {
  pub readonly outer: FolderId,
  unvisited: List<FolderId>,
  spans: Map<ContentId, Span> = Map(),
}

pub fn Inventory.new(outer: FolderId) -> Inventory { Inventory { outer, unvisited: [outer] } }

// Whether all that it lists is really below `outer` in this tree.
pub spec fn Inventory.is_of(self, tree: Tree) -> Bool {
  (every id in @unvisited { tree.is_within(id, @outer) }) and every content, span in @spans {
    has_nonempty_file(tree, span.first, content)
      and tree.is_within(span.first, @outer)
      and has_nonempty_file(tree, span.last, content)
      and tree.is_within(span.last, @outer)
  }
}

// Whether a file outside `inner` has the bytes of one that's within it, but not within `innermost`.
pub fn Inventory.shares_bytes_with(
  edit self,
  tree: Tree,
  ends: Ends,
  inner: FolderId,
  innermost: FolderId,
) -> Bool {
  proved require @is_of(tree), tree.has_ends(ends)

  claim @is_of(tree) and @outer == old @outer
  claim if result { shares_content(tree, @outer, inner) }

  var inside = Inventory.new(inner)
  inside.visit_all_but(tree, innermost)
  @visit_all_but(tree, inner)
  for content, _ in inside.spans {
    span = @spans.get(content) else continue
    if span.first < inner or Int(span.last) >= ends[inner] { return true }
  }

  false
}

// `inner` is left for later, since it may hold all the rest of a deep nest.
fn Inventory.visit_all_but(edit self, tree: Tree, inner: FolderId) {
  proved require @is_of(tree)

  claim @is_of(tree) and @outer == old @outer

  var put_off = List<FolderId>()
  while @unvisited.pop() is some(id) {
    invariant @is_of(tree) and @outer == old @outer

    if id == inner {
      put_off.push(id)
    } else if id == @outer or not may_be_backup(tree, @outer, id) {
      @visit(tree, id)
    }
  }

  @unvisited = put_off
}

fn Inventory.visit(edit self, tree: Tree, id: FolderId) {
  proved require @is_of(tree), tree.is_within(id, @outer)

  claim @is_of(tree) and @outer == old @outer

  for _, subfolder in tree.folders[id].subfolders { @unvisited.push(subfolder) }
  for _, file in tree.folders[id].files {
    invariant @is_of(tree) and @outer == old @outer

    if file is :compared(content) and is_nonempty_file(tree, content) {
      prove has_nonempty_file(tree, id, content)
      edit span = @spans.get_or_insert(content, Span { first: id, last: id })
      span = Span { first: min(span.first, id), last: max(span.last, id) }
    }
  }
}
