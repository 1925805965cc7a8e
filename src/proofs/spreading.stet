// Lemmas that carry what's known of a flat list of details over to its lines.
part of spreading

proof fn run_of_lines(lines: [Line], period: Period, start: Int, end: Int) {
  spec width = period.month_count()

  require 0 <= start <= end <= lines.size

  claim period_details(lines, period).size == lines.size * width
  claim period_details(lines, period)[start * width..end * width]
    == period_details(lines[start..end], period)

  count_details(lines, period)
  count_details(lines[..start], period)
  count_details(lines[start..end], period)
  prove lines == lines[..start] + lines[start..end] + lines[end..]
  prove period_details(lines, period)
    == period_details(lines[..start], period)
      + period_details(lines[start..end], period)
      + period_details(lines[end..], period)
}

proof fn count_details(lines: [Line], period: Period) {
  claim period_details(lines, period).size == lines.size * period.month_count()

  if lines.size > 0 { count_details(lines[..lines.size - 1], period) }
}

proof fn detail_of_line(lines: [Line], period: Period, at: Int, month: Int) {
  spec index = at * period.month_count() + month - period.first

  require 0 <= at < lines.size and period.first <= month <= period.last

  claim 0 <= index < period_details(lines, period).size
    and period_details(lines, period)[index] == lines[at].months[month]

  run_of_lines(lines, period, at, at + 1)
  prove period_details(lines[at..at + 1], period) == lines[at].months[period.first..=period.last]
}
