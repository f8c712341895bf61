// The pieces of text that the reports have in common.
import unicode { Align }
import ./college { Hours }
import ./term { Span, Term }

pub fn hours(amount: Hours) -> Text { amount.text().without_trailing_zeros() }

// The cells for the columns Weeks, From and To. People count weeks from 1.
pub fn period(term: Term, span: Span) -> List<Text> {
  (first, last) = (term.past_weeks + span.first + 1, term.past_weeks + span.end)
  weeks = if first == last { "{last}" } else { "{first}-{last}" }
  [weeks, "{term.first_day(span)}", "{term.last_day(span)}"]
}

// Returns an indented table. The columns in `numeric` are aligned to the right.
pub fn grid(headings: List<Text>, rows: [List<Text>], numeric: [Size] = []) -> Text {
  alignments =
    List<Align>.filled_by(headings.size, at => if numeric.has(at) { :right } else { :left })
  var all_rows: List<List<Text>> = [headings]
  all_rows.extend(rows)
  aligned = unicode.format_table(all_rows, alignments)
  aligned.lines().map(line => "  {line.trim_end()}\n").join("")
}

// Splits the term into runs of weeks that have the same value, so that each run can be one row.
pub fn runs<T: Equal>(by_week: [T]) -> List<Span> {
  // Every week is in just one run, and has the value of that run's first week.
  claim every week in 0..by_week.size {
    any span in result { span.has(week) }
  }

  claim every at in 1..result.size { result[at - 1].end == result[at].first }
  claim every span in result {
    span.first < span.end <= by_week.size
      and every week in span.first + 1..span.end { by_week[week] == by_week[span.first] }
  }

  var spans = List<Span>(), first = 0
  for end in 1..=by_week.size {
    if end == by_week.size or by_week[end] != by_week[first] {
      spans.push(Span { first, end })
      first = end
    }
  }

  spans
}
