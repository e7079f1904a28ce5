// Says whether a load stayed cold. report.stet works that out, and the claims are here.
part of coldchain

// Verifies a log, and judges by its good readings whether the load kept to the terms. Only terms
// are refused, and never a log.
pub fn inspect(key: Key, trip: Str, log: [Entry], seal: Seal?, terms: Terms) -> Report
    fails BadTerms {
  // Whoever edits a log or a seal can't keep the inspector from getting a report.
  claim never panics
  claim terminates
  claim if refusal(terms) is some(reason) { fails reason } else { succeeds }

  claim if succeeds { result.verdict == verify(key, trip, log, seal) }
  claim if succeeds {
    every i: Size {
      (i < good_part(log, result.verdict).size) == (result.verdict.status(i) == :good)
    }
  }

  // Terms that give both times are judged over just that period.
  claim if succeeds and terms.start is some(start) and terms.end is some(end) {
    result.period is some(period) and period.start == start and period.end == end
  }

  // The good readings supply a time that's left out, and there's no period only if they can't.
  claim if succeeds {
    is_period_for(result.period, terms, good_part(log, result.verdict))
  }

  // Each sensor of the terms has the figures that its good readings give.
  claim if succeeds {
    result.sensors.size == terms.sensors.size and every i, own in terms.sensors {
      is_report_on(
        result.sensors[i],
        result.period,
        terms.reach,
        own,
        good_part(log, result.verdict),
      )
    }
  }

  claim if succeeds {
    lists_the_others(result.not_in_terms, terms.sensors, good_part(log, result.verdict))
  }

  // The load passes exactly when the log is clean, there's a period, and no sensor is over an
  // allowance, is silent throughout, is out of order or has stopped out of range.
  claim if succeeds {
    result.passes()
      == (result.verdict.is_clean()
        and result.period is some(period)
        and every i, own in terms.sensors {
          readings = readings_of(good_part(log, result.verdict), own.sensor)
          is_allowed(result.sensors[i].totals, own.allowances, period)
            and not out_of_order(readings)
            and (terms.end is not none or not stopped_out_of_range(readings, own))
        })
  }

  if refusal(terms) is some(reason) { fail reason }
  verdict = verify(key, trip, log, seal)
  report_on(terms, verdict, log[..(verdict.first_bad else log.size)])
}

// For claims: the entries that a log's verdict marks good.
pub spec fn good_part(log: [Entry], verdict: Verdict) -> [Entry] {
  log.first_items(verdict.first_bad else log.size)
}
