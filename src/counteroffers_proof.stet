// Shows that a deal can be sold in just the countries, and on just the days, that have no obstacle.

part of counteroffers

spec fn avoids(run: Period, obstacles: [Obstacle]) -> Bool {
  every obstacle in obstacles {
    run.last < obstacle.extent.period.first or obstacle.extent.period.last < run.first
  }
}

proof fn obstacles_rule_out_countries(obstacles: [Obstacle], clauses: [Clause], deal: Deal) {
  require deals.cover_the_unsellable(obstacles, clauses, deal)
  claim every id: Id {
    sells_in(clauses, deal, id)
      == every obstacle in obstacles { not obstacle.extent.countries.has(id) }
  }

  prove every obstacle in obstacles {
    every id: Id {
      if obstacle.extent.countries.has(id) { not sells_in(clauses, deal, id) }
    }
  } by {
    rights.has_a_right_at(obstacle.extent, id, obstacle.extent.period.first)
  }
}

proof fn obstacles_rule_out_days(
  obstacles: [Obstacle],
  clauses: [Clause],
  deal: Deal,
  period: Period,
) {
  require deals.cover_the_unsellable(obstacles, clauses, Deal {
    ..deal,
    extent: Extent { ..deal.extent, period },
  })

  claim every run: Period {
    if is_within(run, period) { sells_during(clauses, deal, run) == avoids(run, obstacles) }
  }

  prove every obstacle in obstacles {
    every run: Period {
      if run.last >= obstacle.extent.period.first and obstacle.extent.period.last >= run.first {
        not sells_during(clauses, deal, run)
      }
    }
  } by {
    rights.has_a_right_on(obstacle.extent, max(run.first, obstacle.extent.period.first))
  }
}
