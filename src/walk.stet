// Goes through the folders inside one folder, each before those inside it, and keeps the route.
import ./tree { Ends, FolderId, Tree, names_go_through }

// It's at `folder`, and `route` leads there from `root`. `next` is the position of the next folder.
pub type Walk {
  pub readonly tree: read Tree,
  pub readonly ends: read Ends,
  pub readonly root: FolderId,
  pub readonly folder: FolderId,
  pub readonly route: List<Str> = [],
  pub readonly next: Size,
}
  claim @tree.has_ends(@ends)
  claim @root <= @folder and Int(@folder) < @next <= @tree.folders.size
  claim @next == Int(@folder) + 1 or @next == @ends[@folder]
  claim @tree.names_to(@folder) == @tree.names_to(@root) + @route

pub fn Walk.new(tree: Tree, ends: Ends, root: FolderId) -> Walk {
  proved require tree.has_ends(ends), Int(root) < tree.folders.size

  Walk { tree, ends, root, folder: root, next: Int(root) + 1 }
}

// Moves on to the next folder, or returns false if there's none.
pub fn Walk.advance(edit self) -> Bool {
  claim identical(@tree, old @tree) and identical(@ends, old @ends) and @root == old @root
  claim if result {
    Int(@folder) == old @next and @tree.is_within(@folder, @root)
  }

  if @next >= @ends[@root] { return false }
  id = FolderId.at(@tree.folders, @next)
  spec parent = @tree.above(id) else @root
  prove @tree.is_within(id, @root) and @tree.is_within(parent, @root)
  prove @root <= parent <= @folder
  proof names_go_through(@tree, parent, @folder)
  @route.truncate(@tree.folders[id].depth - @tree.folders[@root].depth - 1)
  @route.push(@tree.folders[id].name)
  (@folder, @next) = (id, @next + 1)
  true
}

// Leaves out all that's inside the folder that it's at.
pub fn Walk.pass_over(edit self) { @next = @ends[@folder] }
