// The invariants and lemmas by which a flow is proved to keep its laws.
part of flow

// The laws hold at the stops that are done, and nothing has started at or left any other.
spec fn Flow.has_settled(self, done: [Stop], snags: [Snag]) -> Bool {
  opaque

  (every part: Part { @along(part).suits(shape_on(part, snags)) })
    and (every part: Part { done.has(part.from) or @along(part) == Passage {} })
    and (every stop in done { @shares_out(stop, unblocked(stop, snags)) })
    and every stop: Stop {
      started = if done.has(stop) { starting_at(stop) } else { 0 }
      @at(stop) >= 0 and @at(stop) == started + @inflow(stop)
    }
}

// Only this stop's ways out have changed, and what they carry has been added to later stops.
spec fn Flow.has_only_sent_from(self, stop: Stop, snags: [Snag], before: Flow) -> Bool {
  opaque

  (every part: Part { part.from == stop or @along(part) == before.along(part) })
    and (every part: Part {
      part.from != stop or @along(part).suits(shape_on(part, snags))
    })
    and every other: Stop {
      gain = @at(other) - before.at(other)
      gain == @inflow(other) - before.inflow(other)
        and (if Int(other) > Int(stop) { gain >= 0 } else { gain == 0 })
    }
}

proof fn sends_one_more(start: Flow, before: Flow, after: Flow, part: Part, snags: [Snag]) {
  require before.has_only_sent_from(part.from, snags, start)
  require before.along(part) == Passage {}, after.along(part).suits(shape_on(part, snags))
  require every other: Part { other == part or after.along(other) == before.along(other) }
  require every stop: Stop {
    after.at(stop) == before.at(stop) + after.along(part).brings(part, stop)
  }

  claim after.has_only_sent_from(part.from, snags, start)

  lives.leads_downstream(part)
  prove every stop: Stop {
    after.inflow(stop) == before.inflow(stop) + after.along(part).brings(part, stop)
  } by {
    inflow_gains(before, after, part, stop)
  }
}

proof fn inflow_gains(before: Flow, after: Flow, part: Part, stop: Stop) {
  require before.along(part) == Passage {}
  require every other: Part { other == part or after.along(other) == before.along(other) }
  claim after.inflow(stop) == before.inflow(stop) + after.along(part).brings(part, stop)

  lives.parts_are_listed()
  sum_differs_at(
    Part.all,
    Int(part),
    it => after.along(it).brings(it, stop),
    it => before.along(it).brings(it, stop),
  )
}

proof fn no_inflow(flow: Flow, stop: Stop) {
  require every part: Part { flow.along(part) == Passage {} }
  claim flow.inflow(stop) == 0

  sum_bounds(Part.all, part => flow.along(part).brings(part, stop), 0, 0)
}

proof fn still_shares_out(before: Flow, after: Flow, stop: Stop, open: [Part]) {
  require before.shares_out(stop, open), after.at(stop) == before.at(stop)
  require every part in open { after.along(part) == before.along(part) }
  claim after.shares_out(stop, open)
}

// Rounding a share down leaves the rest of the parts at least their fraction of the whole.
proof fn share_is_fair(amount: Int, whole: Int, left: Int, rest: Int, size: Int, share: Int) {
  require amount >= 0, left >= 0, whole > 0, 0 < size <= rest
  require left * whole >= amount * rest, share == left * size / rest
  claim 0 <= share <= left and (if size == rest { share == left })
  claim (share + 1) * whole > amount * size
  claim (left - share) * whole >= amount * (rest - size)

  prove share * rest <= left * size < (share + 1) * rest
  prove (share + 1) * rest * whole > left * size * whole
  prove left * whole * size >= amount * rest * size
}

pub proof fn clear_part_runs_freely(flow: Flow, part: Part, snags: [Snag]) {
  require flow.is_lawful(part.life(), snags)
  require every snag in snags { snag.part != part }
  claim flow.runs_freely(part)

  open = unblocked(part.from, snags)
  prove flow.along(part).suits(none) and flow.shares_out(part.from, open)
  share = flow.along(part).arrives
  prove is_fair(share, flow.at(part.from), part, open)
}
