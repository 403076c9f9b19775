// Audits the printed reports of generated buildings, and of a few that are made by hand.
import server/scenarios
import ./audit/auditor { audit, printed_report }
import ./audit/buildings { Cells, Percent, Sketch, Small, sketched, with_cells, with_min_ons }
import ./loads { Load }

test "the printed report keeps every rule" (sketches: [Sketch; 5], percent: Percent, seed: u64)
    with scenarios {
  building = sketched(sketches)
  limit = building.sum(load => load.rating.units) * percent / 100
  audit(building, limit, seed, printed_report(building, limit, seed))
}

test "the printed report keeps every rule with catch-up" (
  sketches: [Sketch; 5],
  cells: [Cells; 5],
  percent: Percent,
  seed: u64,
) with scenarios {
  building = with_cells(sketched(sketches), cells)
  limit = building.sum(load => load.rating.units) * percent / 100
  audit(building, limit, seed, printed_report(building, limit, seed))
}

test "the columns change nothing unless a sheddable load has a percent above 0" (
  sketches: [Sketch; 5],
  cells: [Cells; 5],
  percent: Percent,
) with scenarios {
  plain = sketched(sketches)
  building = with_cells(plain, cells)
    .map(load => if load.is_critical { load } else { Load { ..load, catch_up_percent: 0 } })
  limit = plain.sum(load => load.rating.units) * percent / 100
  expect printed_report(building, limit, 1) == printed_report(plain, limit, 1)
}

test "the printed report keeps every rule with minimum on times" (
  sketches: [Sketch; 5],
  cells: [Cells; 5],
  choices: [Small; 5],
  percent: Percent,
  seed: u64,
) with scenarios {
  building = with_min_ons(with_cells(sketched(sketches), cells), choices)
  limit = building.sum(load => load.rating.units) * percent / 100
  audit(building, limit, seed, printed_report(building, limit, seed))
}

test "minimum on times change nothing unless a sheddable load has one above 0" (
  sketches: [Sketch; 5],
  cells: [Cells; 5],
  choices: [Small; 5],
  percent: Percent,
) with scenarios {
  plain = with_cells(sketched(sketches), cells)
  building = with_min_ons(plain, choices)
    .map(load => if load.is_critical { load } else { Load { ..load, min_on: 0 } })
  limit = plain.sum(load => load.rating.units) * percent / 100
  expect printed_report(building, limit, 1) == printed_report(plain, limit, 1)
}

// A generated building needn't have to choose between a minimum on time and the limit.
test "the limit holds when loads can't be spared for all of their time" with scenarios {
  building = List.filled_by(5, i => Load {
    name: "{i}",
    rating: 40,
    priority: i / 2,
    min_off: 5,
    is_critical: i == 4,
    catch_up_percent: 100,
    min_on: if i == 3 { none } else { 600 },
  })

  report = printed_report(building, 110_000, 1)
  expect report.count(" shed     0:") > 1 and report.contains("never went over the limit")
  audit(building, 110_000, 1, report)
}

// Few of the buildings above cut a run short. Here every load catches up in full, and the critical
// one leaves little to spare, so most do, and some runs end just as their time is up.
test "just the runs that are cut short are marked and counted" (choices: [Small; 5], seed: u64)
    with scenarios {
  building = List.filled_by(5, i => Load {
    name: "{i}",
    rating: if i == 4 { 100 } else { 40 },
    priority: i / 2,
    min_off: 5,
    is_critical: i == 4,
    catch_up_percent: 100,
    min_on: 8 - choices[i] * 2,
  })

  audit(building, 130_000, seed, printed_report(building, 130_000, seed))
}

// The last two loads are so small that a debt can round down to nothing, so they settle while
// they're off, and in the same minute.
test "the printed report keeps each load's spells apart" with scenarios {
  building = List.filled_by(5, i => Load {
    name: "{i}",
    rating: if i < 3 { 40 } else { 0.003 },
    priority: 4 - i,
    min_off: 5,
    is_critical: i == 0,
    catch_up_percent: 50,
    catch_up_minutes: if i == 1 { none } else { 7 },
  })

  report = printed_report(building, 60_000, 1)
  expect report.count(" settled ") > 4 and report.contains(" is catch-up)")
  audit(building, 60_000, 1, report)
}

// A generated building needn't go over the limit, come back under it, and go over again.
test "the printed report keeps separate overruns apart" with scenarios {
  building = List.filled_by(5, i => Load {
    name: "{i}",
    rating: if i == 0 { 100 } else { 2 },
    priority: i / 2,
    min_off: i * 3,
    is_critical: i == 0,
  })

  report = printed_report(building, 60_000, 1)
  expect report.count(" min), up to ") >= 2 and report.contains(" restore ")
  audit(building, 60_000, 1, report)
}
