// A timetable's headcounts, and its overfull slots.

part of clashes

// The class sizes of a slot's exams, added up. With no seats given, this visits every course.
pub fn Timetable.headcount(self, slot: Int) -> Int {
  require 0 <= slot < @slot_count()
  claim result == heads_in(@graph.class_sizes, @exam_slots, slot, @course_count())

  if @seating is some(seating) { return seating.headcounts[slot] }
  var total = 0
  for course, size in @graph.class_sizes {
    if @exam_slots[course] == slot { total += size }
  }

  total
}

pub data Overfull { slot: Int, heads_over: Int }

spec fn Timetable.heads_over(self, slot: Int) -> Int {
  seats = @conditions.seats else return 0
  heads_over_in(seats, @graph.class_sizes, @exam_slots, slot)
}

// It has just the overfull slots below end, in rising order, each with its heads over.
spec fn Timetable.lists_overfull(self, list: [Overfull], end: Int) -> Bool {
  (every each in list {
    0 <= each.slot < end and 0 < each.heads_over == @heads_over(each.slot)
  })
    and (every slot in 0..end {
      @heads_over(slot) == 0 or any each in list { each.slot == slot }
    })
    and every at in 1..list.size { list[at - 1].slot < list[at].slot }
}

// The slots that have more heads than seats, in rising order.
pub fn Timetable.overfull_slots(self) -> List<Overfull> {
  claim @lists_overfull(result, @slot_count())

  var overfull = List<Overfull>()
  seating = @seating else return overfull
  for slot in 0..@slot_count() {
    heads_over = seating.heads_over(slot)
    if heads_over > 0 { overfull.push(Overfull { slot, heads_over }) }
  }

  overfull
}
