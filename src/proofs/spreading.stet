// Lemmas that carry what's known of a flat list of details over to its lines.
part of spreading

proof fn run_of_lines(lines: [Line], period: Period, start: Int, end: Int) {
  spec width = period.month_count()

  require 0 <= start <= end <= lines.size

  claim period_details(lines, period).size == lines.size * width
  claim period_details(lines, period)[start * width..end * width]
    == period_details(lines[start..end], period)
}

proof fn detail_of_line(lines: [Line], period: Period, at: Int, month: Int) {
  spec index = at * period.month_count() + month - period.first

  require 0 <= at < lines.size and period.first <= month <= period.last

  claim 0 <= index < period_details(lines, period).size
    and period_details(lines, period)[index] == lines[at].months[month]

  run_of_lines(lines, period, at, at + 1)
}

proof fn run_is_fair(was: [Line], now: [Line], period: Period, target: Int, start: Int, end: Int) {
  spec width = period.month_count()
  spec all = period_details(was, period)

  require 0 <= start <= end <= was.size and now.size == was.size
  require details_get_their_share(
    all,
    period_details(now, period),
    target,
    start * width,
    end * width,
  )

  claim is_near_share(
    total(period_details(now[start..end], period)),
    period_details(was[start..end], period),
    all,
    target,
  )

  run_of_lines(was, period, start, end)
  run_of_lines(now, period, start, end)
}

proof fn line_is_fair(was: [Line], now: [Line], period: Period, target: Int, at: Int) {
  spec width = period.month_count()
  spec all = period_details(was, period)
  spec spread = period_details(now, period)

  require 0 <= at < was.size and now.size == was.size
  require details_get_their_share(all, spread, target, at * width, (at + 1) * width)
  require every n, detail in all { is_fair_to_detail(detail, spread[n], all, target) }

  claim is_fair_to_line(was[at], now[at], period, all, target)

  run_is_fair(was, now, period, target, at, at + 1)
  prove every month in period.first..=period.last {
    is_fair_to_detail(was[at].months[month], now[at].months[month], all, target)
  } by {
    detail_of_line(was, period, at, month)
    detail_of_line(now, period, at, month)
  }
}

proof fn runs_of_lines_are_fair(
  keys: [LineKey],
  was: [Line],
  now: [Line],
  period: Period,
  target: Int,
) {
  spec width = period.month_count()

  require was.size == keys.size and now.size == keys.size
  require every end in 0..=keys.size {
    every start in 0..=end {
      if is_between_departments(keys, start) and is_between_departments(keys, end) {
        details_get_their_share(
          period_details(was, period),
          period_details(now, period),
          target,
          start * width,
          end * width,
        )
      }
    }
  }

  claim is_fair_to_runs(keys, was, now, period, target) by {
    prove every end in 0..=keys.size {
      every start in 0..=end {
        if is_between_departments(keys, start) and is_between_departments(keys, end) {
          is_near_share(
            total(period_details(now[start..end], period)),
            period_details(was[start..end], period),
            period_details(was, period),
            target,
          )
        }
      }
    } by {
      run_is_fair(was, now, period, target, start, end)
    }
  }
}

// ## Lines that differ only in their holds, or in other months

pub spec fn have_same_amounts(a: [Line], b: [Line], period: Period) -> Bool {
  a.size == b.size and every at in 0..a.size {
    every month in period.first..=period.last {
      a[at].months[month].cents == b[at].months[month].cents
    }
  }
}

pub proof fn same_total(a: [Line], b: [Line], period: Period) {
  require have_same_amounts(a, b, period)
  claim total(period_details(a, period)) == total(period_details(b, period))

  if a.size > 0 {
    spec last = a.size - 1
    same_total(a[..last], b[..last], period)
    prove total(a[last].months[period.first..=period.last])
      == total(b[last].months[period.first..=period.last])
  }
}

pub proof fn same_fairness(
  keys: [LineKey],
  was: [Line],
  a: [Line],
  b: [Line],
  period: Period,
  target: Int,
) {
  require is_fair(keys, was, a, period, target) and have_same_amounts(a, b, period)
  claim is_fair(keys, was, b, period, target)

  prove every end in 0..=keys.size {
    every start in 0..=end {
      total(period_details(a[start..end], period)) == total(period_details(b[start..end], period))
    }
  } by {
    same_total(a[start..end], b[start..end], period)
  }

  prove every at, line in was {
    is_fair_to_line(line, b[at], period, period_details(was, period), target)
  } by {
    same_total([a[at]], [b[at]], period)
  }
}
