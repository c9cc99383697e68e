// Lists the maximal cliques whose earliest course is a given center, by Bron and Kerbosch's search
// with a pivot. Colorings cut off those that are too small. maximal_groups.stet runs this for each
// center.

import sorted/numbers { sort_u32s }
import ./blocks { Ceiling }
import ./descent { Descent, order_keeps_group }
import ./links { Links }
import ./neighborhood { Neighborhood }
import ./order { Order }
import ./peeling { leads_forward }

pub type GroupLister {
  min_size: Size,
  around: Neighborhood,
  descent: Descent = Descent.new(),
  sorted: List<u32> = [],
  // At each depth, the rows that are linked to the whole group but whose groups are listed
  // elsewhere.
  excluded: List<List<u32>> = [],
}

pub fn GroupLister.new(links: Links, order: Order, min_size: Size) -> GroupLister {
  proved require leads_forward(links, order)

  GroupLister { min_size, around: Neighborhood.new(links, order) }
}

// Visits each of a center's groups, as its courses in rising order. outsiders has to have every
// earlier course that could join one. Returns false if the steps run out first.
pub inline fn GroupLister.each<E>(
  edit self,
  links: Links,
  order: Order,
  center: u32,
  outsiders: [u32],
  edit steps_left: Size,
  visit: fn([u32]) fails E,
) -> Bool fails E {
  proved require leads_forward(links, order)

  if not @start(links, order, center, outsiders) { return true }
  var ceiling = Ceiling.new(), has_visited = false
  loop {
    invariant @descent.is_sound(@around) and identical(@around.links, links)

    if @examine() {
      @sorted.clear()
      @sorted.extend(@descent.group)
      sort_u32s(edit @sorted)
      proof order_keeps_group(links, @sorted, @descent.group)
      visit(@sorted)
      has_visited = true
    }

    branch = @descent.branches.last() else return true
    if ceiling.size < @min_size { return true }
    if steps_left == 0 { return false }
    steps_left -= 1

    // The ceiling can only show that there's no group to visit.
    if not has_visited { ceiling.split_after_enough_steps(@around) }
    @exclude(branch.depth, branch.member)
    @descent.take_branch(@around)
  }
}

// Sets up the search for the groups whose earliest course is center, or returns false if it's plain
// that there are none to report.
fn GroupLister.start(edit self, links: Links, order: Order, center: u32, outsiders: [u32]) -> Bool {
  proved require leads_forward(links, order)
  claim if result {
    @descent.is_sound(@around) and identical(@around.links, links)
  }

  member_count = links.count_of(center)
  @around.move_to(links, order, center)
  @excluded.grow_to(member_count + 1, [])
  @excluded[0].clear()
  for outsider in outsiders {
    linked_count = @around.add_outsider(links, outsider)
    if linked_count == member_count { return false }  // It could join any group here.
    if 1 + linked_count >= @min_size { @excluded[0].push(u32(@around.row_count - 1)) }
  }

  @around.link_members(links)
  @descent.start(@around)
  true
}

// Narrows the excluded rows to those that are linked to a member that has just joined the group.
fn GroupLister.exclude(edit self, depth: Size, member: Int) {
  @excluded.edit_two(depth, depth + 1, (edit here, edit deeper) => {
    deeper.clear()
    for row in here {
      if @around.is_linked(row, member) { deeper.push(row) }
    }

    here.push(u32(member))
  })
}

// Returns true if the group is one to report. If it can still grow, this pushes its branches.
fn GroupLister.examine(edit self) -> Bool {
  proved require @descent.is_sound(@around)
  claim @descent.is_sound(@around) and identical(@around, old @around)

  depth = @descent.group.size - 1
  needed = @min_size - @descent.group.size
  count = @descent.candidates.count(depth)
  if count < needed { return false }
  if count == 0 { return @excluded[depth].is_empty() }

  // There are two sets of branches that miss nothing, and the smaller is kept. The first is the
  // candidates whose color is at least the number needed, since the rest can't supply that many.
  start = @descent.branches.size
  if needed > 1 {
    @descent.branch_by_color(@around, @min_size - 1)
    if @descent.branches.size == start { return false }
  }

  // The second is those that aren't linked to a pivot, since it could join any group of the rest.
  (pivot, linked_count) = @descent.candidates.best_linked(@around, depth, @excluded[depth])
  if needed > 1 and @descent.branches.size - start < count - linked_count { return false }
  @descent.keep_branches(start)
  @descent.branch_outside(@around, pivot)
  false
}
