// Audits the printed reports of generated buildings, and of a few that are made by hand.
import server/scenarios
import ./audit/auditor { audited_report, printed_report }
import ./audit/buildings { Plan, Small, load_count }
import ./loads { Load }

test "the printed report keeps every rule" (plan: Plan, seed: u64) with scenarios {
  _ = audited_report(plan.plain(), plan.limit(), seed)
}

test "the printed report keeps every rule with catch-up" (plan: Plan, seed: u64) with scenarios {
  _ = audited_report(plan.with_catch_up(), plan.limit(), seed)
}

test "the printed report keeps every rule with minimum on times" (plan: Plan, seed: u64)
    with scenarios {
  _ = audited_report(plan.with_catch_up_and_min_on(), plan.limit(), seed)
}

test "the columns change nothing unless a sheddable load has a percent above 0" (plan: Plan)
    with scenarios {
  building = plan.with_catch_up()
    .map(load => if load.is_critical { load } else { Load { ..load, catch_up_percent: 0 } })
  expect printed_report(building, plan.limit(), 1) == printed_report(plan.plain(), plan.limit(), 1)
}

test "minimum on times change nothing unless a sheddable load has one above 0" (plan: Plan)
    with scenarios {
  building = plan.with_catch_up_and_min_on()
    .map(load => if load.is_critical { load } else { Load { ..load, min_on: 0 } })
  expect printed_report(building, plan.limit(), 1)
    == printed_report(plan.with_catch_up(), plan.limit(), 1)
}

const last = load_count - 1

// A generated building needn't have to choose between a minimum on time and the limit.
test "the limit holds when loads can't be spared for all of their time" with scenarios {
  building = List.filled_by(load_count, i => Load {
    name: "{i}",
    rating: 40,
    priority: i / 2,
    min_off: 5,
    is_critical: i == last,
    catch_up_percent: 100,
    min_on: if i == last - 1 { none } else { 600 },
  })

  report = audited_report(building, 110_000, 1)
  expect report.count(" shed     0:") > 1 and report.contains("never went over the limit")
}

// Few of the buildings above cut a run short. Here every load catches up in full, and the critical
// one leaves little to spare, so most do, and some runs end just as their time is up.
test "just the runs that are cut short are marked and counted" (
  choices: [Small; load_count],
  seed: u64,
) with scenarios {
  building = List.filled_by(load_count, i => Load {
    name: "{i}",
    rating: if i == last { 100 } else { 40 },
    priority: i / 2,
    min_off: 5,
    is_critical: i == last,
    catch_up_percent: 100,
    min_on: 8 - choices[i] * 2,
  })

  _ = audited_report(building, 130_000, seed)
}

// The last two loads are so small that a debt can round down to nothing, so they settle while
// they're off, and in the same minute.
test "the printed report keeps each load's spells apart" with scenarios {
  building = List.filled_by(load_count, i => Load {
    name: "{i}",
    rating: if i < last - 1 { 40 } else { 0.003 },
    priority: last - i,
    min_off: 5,
    is_critical: i == 0,
    catch_up_percent: 50,
    catch_up_minutes: if i == 1 { none } else { 7 },
  })

  report = audited_report(building, 60_000, 1)
  expect report.count(" settled ") > 4 and report.contains(" is catch-up)")
}

// A generated building needn't go over the limit, come back under it, and go over again.
test "the printed report keeps separate overruns apart" with scenarios {
  building = List.filled_by(load_count, i => Load {
    name: "{i}",
    rating: if i == 0 { 100 } else { 2 },
    priority: i / 2,
    min_off: i * 3,
    is_critical: i == 0,
  })

  report = audited_report(building, 60_000, 1)
  expect report.count(" min), up to ") >= 2 and report.contains(" restore ")
}
