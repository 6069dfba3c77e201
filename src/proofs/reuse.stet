part of reuse

pub spec fn Watch.is_unused(self, pid: Pid) -> Bool { @unused.has(pid) }

spec fn Watch.is_in_order(self, now: Int) -> Bool {
  marks = @marks.items()
  (every mark in marks { mark.ended <= now and mark.steps <= @steps })
    and every i in 0..marks.size, j in 0..i {
      marks[j].ended <= marks[i].ended and marks[j].steps <= marks[i].steps
    }
}

// Whether the watch can't have overlooked `who`. If it had its number at a mark or later, then it's
// in the latest sample, or was seen to end, or got the number less than a lap ago.
pub spec fn Watch.accounts_for(self, who: Holder, latest: Sample, at: Places) -> Bool {
  opaque

  marks = @marks.items()
  marks.size > 0
    and @is_in_order(latest.taken.to)
    and (if @vacated.get(who.pid) is some(time) { marks[0].ended < time <= latest.taken.to })
    and every mark in marks {
      @steps - mark.steps < latest.counter_after.limit
        and if who.held.to >= mark.ended {
          who.is_in(latest)
            or (@vacated.get(who.pid) is some(time) and who.held.to < time)
            or who.place > at.after - (@steps - mark.steps)
            or (mark.ended == latest.taken.to and who.place > at.before)
        }
    }
}
