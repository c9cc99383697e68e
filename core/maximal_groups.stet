// Lists the maximal cliques, by a search from each course in degeneracy order (Eppstein, Löffler
// and Strash, 2010).
//
// The caller's function has to run on the caller's own thread. So other cores search a round of
// centers ahead of it, and their groups are then visited in order. A center that they didn't finish
// is searched in its turn, so what's visited doesn't depend on the cores.

import ./descent { is_group }
import ./group_lister { GroupLister }
import ./links { Links }
import ./lists { Lists, is_in_order }
import ./order { Order }
import ./peeling { leads_forward }
import ./screening { Screened, screen }
import ./shares { ShareCount }

pub data OutOfSteps {}

OutOfSteps is Shown {
  fn text(self) -> Text {
    "the search reached max_steps before it had listed every group"
  }
}

const round_size = 512

// A scout stops for the round at either of these. They bound the work that's wasted if the caller
// stops early, and the courses in the groups that it holds.
const scout_steps = 16_384
const scout_room = 131_072

// Visits each maximal group of at least min_size once, as its courses in rising order.
pub fn each<E>(
  links: Links,
  order: Order,
  min_size: Size,
  max_steps: Size,
  scout_count: ShareCount,
  visit: fn([u32]) fails E,
) fails E | OutOfSteps {
  proved require leads_forward(links, order)

  Screened { centers, outsiders } = take screen(links, order, min_size)
  var scouts =
    List.filled_by(scout_count, _ => Scout { lister: GroupLister.new(links, order, min_size) })
  var lister = GroupLister.new(links, order, min_size), steps_left: Size = max_steps
  for round in centers.chunks(round_size) {
    invariant every scout in scouts { are_groups(links, scout.groups) }

    if scout_count > 1 {
      send_ahead(edit scouts, links, order, outsiders, round, min(steps_left, scout_steps))
    }

    for at, center in round {
      scout = scouts[at % scout_count]
      if scout.reports.get(at / scout_count) is some(report) and report.steps <= steps_left {
        steps_left -= report.steps
        for index in report.first_group..report.end_group { visit(scout.groups.at(index)) }
      } else if not lister.each(
        links,
        order,
        center,
        outsiders.at(center),
        edit steps_left,
        visit,
      ) {
        fail OutOfSteps {}
      }
    }
  }
}

// Shares a round's centers among the scouts, each on a core of its own.
fn send_ahead(
  edit scouts: [Scout],
  links: Links,
  order: Order,
  outsiders: Lists,
  round: [u32],
  max_steps: Size,
) {
  proved require leads_forward(links, order)
  claim every scout in scouts { are_groups(links, scout.groups) }

  stride: ShareCount = scouts.size
  scouts.parallel_each((first, edit scout) => {
    // A scout holds only real groups.
    invariant every done in 0..first { are_groups(links, scouts[done].groups) }

    scout.search_ahead(links, order, outsiders, round[min(first, round.size)..], stride, max_steps)
  })
}

spec fn are_groups(links: Links, groups: Lists) -> Bool {
  groups.is_whole() and every index in 0..groups.count() {
    is_group(links, groups.list(index)) and is_in_order(groups.list(index))
  }
}

// What a scout found for one center.
data Report { first_group: Int, end_group: Int, steps: Size }

data OutOfRoom {}

type Scout { lister: GroupLister, reports: List<Report> = [], groups: Lists = Lists.new() }

// Searches the first center and those at each stride after it, until its steps or its room run out.
fn Scout.search_ahead(
  edit self,
  links: Links,
  order: Order,
  outsiders: Lists,
  centers: [u32],
  stride: ShareCount,
  max_steps: Size,
) {
  proved require leads_forward(links, order)
  claim are_groups(links, @groups)

  @reports.clear()
  @groups.clear()
  var steps_left: Size = max_steps
  for at in 0..centers.size by stride {
    invariant are_groups(links, @groups)

    (center, first_group, steps_before) = (centers[at], @groups.count(), steps_left)
    is_finished = @lister.each(
      links,
      order,
      center,
      outsiders.at(center),
      edit steps_left,
      group => {
        invariant are_groups(links, @groups)

        if @groups.item_count() + group.size > scout_room { fail OutOfRoom {} }
        @groups.push(group)
      },
    ) catch OutOfRoom {} {
      false
    }

    if not is_finished { return }
    @reports.push(Report {
      first_group,
      end_group: @groups.count(),
      steps: steps_before - steps_left,
    })
  }
}
