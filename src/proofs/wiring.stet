part of wiring

proof fn filter_is_slice(row: [Mark], mark: Mark, start: Int, end: Int) {
  require 0 <= start <= end <= row.size
  require every at, other in row { share_a_column(mark, other) == (start <= at < end) }
  claim row.filter(other => share_a_column(mark, other)) == row[start..end]

  prove row == row[..start] + row[start..end] + row[end..]
  prove row[..start].filter(other => share_a_column(mark, other)).size == 0
  prove row[end..].filter(other => share_a_column(mark, other)).size == 0
  prove row[start..end].filter(other => share_a_column(mark, other)) == row[start..end]
}
