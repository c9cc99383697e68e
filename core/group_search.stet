// Lists the maximal cliques whose earliest course is a given center, by Bron and Kerbosch's search
// with a pivot. A coloring cuts off those that are too small.

import sorted/numbers { sort_u32s }
import ./candidates { Candidates }
import ./links { Links }
import ./neighborhood { Neighborhood }
import ./order { Order }
import ./peeling { leads_forward }

// A member that's still to be tried at a depth.
data Branch { depth: Int, member: Int }

pub type Search {
  min_size: Size,
  around: Neighborhood,
  candidates: Candidates,
  // The center, and then the member that was chosen at each depth.
  group: List<u32> = [],
  sorted: List<u32> = [],
  branches: List<Branch> = [],
  // At each depth, the rows that are linked to the whole group but whose groups are listed
  // elsewhere.
  excluded: List<List<u32>> = [],
}

pub fn Search.new(links: Links, order: Order, min_size: Size) -> Search {
  proved require leads_forward(links, order)

  Search { min_size, around: Neighborhood.new(links, order), candidates: Candidates.new() }
}

// Visits each of a center's groups, as its courses in rising order. outsiders has to have every
// earlier course that could join one. Returns false if the steps run out first.
pub fn Search.each<E>(
  edit self,
  links: Links,
  order: Order,
  center: u32,
  outsiders: [u32],
  edit steps_left: Size,
  visit: fn([u32]) fails E,
) -> Bool fails E {
  proved require leads_forward(links, order)

  if not @start(links, order, center, outsiders) { return true }
  loop {
    if @examine() {
      @sorted.clear()
      @sorted.extend(@group)
      sort_u32s(edit @sorted)
      visit(@sorted)
    }

    branch = @branches.pop() else return true
    if steps_left == 0 { return false }
    steps_left -= 1
    @take_branch(branch)
  }
}

// Sets up the search for the groups whose earliest course is center, or returns false if it's plain
// that there are none to report.
fn Search.start(edit self, links: Links, order: Order, center: u32, outsiders: [u32]) -> Bool {
  proved require leads_forward(links, order)

  member_count = links.count_of(center)
  @around.move_to(links, order, center)
  @excluded.grow_to(member_count + 1, [])
  @excluded[0].clear()
  for outsider in outsiders {
    linked_count = @around.add_outsider(links, outsider)
    if linked_count == member_count { return false }  // It could join any group here.
    if 1 + linked_count >= @min_size { @excluded[0].push(u32(@around.row_count - 1)) }
  }

  @around.link_members(links, member_count)
  @candidates.reset(@around)
  @branches.clear()
  @group.clear()
  @group.push(center)
  true
}

fn Search.take_branch(edit self, branch: Branch) {
  Branch { depth, member } = branch
  @candidates.choose(@around, depth, member)
  @group.truncate(1 + depth)
  @group.push(@around.courses[member])

  @excluded.edit_two(depth, depth + 1, (edit here, edit deeper) => {
    deeper.clear()
    for row in here {
      if @around.is_linked(row, member) { deeper.push(row) }
    }

    here.push(u32(member))
  })
}

// Returns true if the group is one to report. If it can still grow, this pushes its branches.
fn Search.examine(edit self) -> Bool {
  depth = @group.size - 1
  needed = @min_size - @group.size
  count = @candidates.count(depth)
  if count < needed { return false }
  if count == 0 { return @excluded[depth].is_empty() }

  // There are two sets of branches that miss nothing, and the smaller is kept. The first is the
  // candidates whose color is at least the number needed, since the rest can't supply that many.
  start = @branches.size
  if needed > 1 {
    @candidates.color(@around, depth, (member, color) => {
      if color >= needed { @branches.push(Branch { depth, member }) }
    })

    if @branches.size == start { return false }
  }

  // The second is those that aren't linked to a pivot, since it could join any group of the rest.
  (pivot, linked_count) = @candidates.best_linked(@around, depth, @excluded[depth])
  if needed > 1 and @branches.size - start < count - linked_count { return false }
  @branches.truncate(start)
  @candidates.each_outside(depth, @around.row(pivot), member => @branches.push(Branch {
    depth,
    member,
  }))

  false
}
