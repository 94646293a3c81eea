// Lemmas that take any way of sharing a loom's shafts, and move it onto the largest ones, where the
// search looks. Nothing in this file runs.
part of sharing

spec fn on_duty(duties: [Duty]) -> [Duty] { duties.filter(duty => duty.source != no_shaft) }

proof fn each_load_takes_a_shaft(duties: [Duty], loads: [Size]) {
  require holds_loads(duties, loads), every load in loads { load >= 1 }
  claim loads.size <= shafts_on_duty(duties)

  sources = on_duty(duties).map(duty => Int(duty.source))
  prove every index in 0..loads.size {
    any duty in duties { duty.source == index + 1 }
  }

  pigeonhole(range_list(0, loads.size), index => index + 1, sources)
}

proof fn reordering_keeps_totals(duties: [Duty], order: [Size]) {
  require is_ordering(order, duties.size)
  claim shafts_on_duty(order.map(at => duties[at])) == shafts_on_duty(duties)
  claim every source: Shaft {
    heddles_for(order.map(at => duties[at]), source) == heddles_for(duties, source)
  }

  indexes = order.map(at => Int(at))
  permutation_map(indexes, range_list(0, duties.size), at => duties[at])
  prove identical(indexes.map(at => duties[at]), order.map(at => duties[at]))
}

// Leaving out the idle shafts loses no heddles, and can only move a shaft up the order.
proof fn idle_shafts_add_nothing(ranked: [Duty]) {
  require every b in 0..ranked.size {
    every a in 0..b { ranked[a].heddles >= ranked[b].heddles }
  }

  claim on_duty(ranked).size == shafts_on_duty(ranked)
  claim every source: Shaft {
    heddles_for(on_duty(ranked), source) == heddles_for(ranked, source)
  }

  claim every rank, duty in on_duty(ranked) { duty.heddles <= ranked[rank].heddles }

  if ranked.size > 0 { idle_shafts_add_nothing(ranked[..ranked.size - 1]) }
}
