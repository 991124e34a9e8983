// So many in a period: a limit on how many of a member's rows may have a recent date.
// allowance.stet and strikes.stet each set one.
import server/store
import ./state { Critique, Picture }
import ./tally { list_has_size_of, once_each }

// A row that may count against a member from some date.
pub trait Dated: Copy + Owned {
  date(self) -> Moment

  // For claims: the member and the date, or none if the row doesn't count.
  spec entry(self) -> (Text, Moment)?
}

// A picture counts against its photographer from when it's posted.
Picture is Dated {
  fn date(self) -> Moment { @posted_at }

  spec fn entry(self) -> (Text, Moment)? { (@photographer, @posted_at) }
}

// A critique counts against its writer from when it's struck.
Critique is Dated {
  fn date(self) -> Moment {
    some(:upheld(at)) = @flag else panic("the index has only struck critiques")
    at
  }

  spec fn entry(self) -> (Text, Moment)? {
    if @flag is some(:upheld(at)) { (@reviewer, at) } else { none }
  }
}

type Rows<Row: Dated, By: store.Indexes<Text, Row>> = store.Table<Text, Row, store.InMemory, By>

// A limit of `n` is reached for as long as this date is in the period. It needn't be the oldest
// there, since a member may be over the limit.
pub fn nth_newest_after<Row: Dated, By: store.Indexes<Text, Row>>(
  rows: Rows<Row, By>,
  index: pure fn(By) -> store.Index<(Text, Moment)>,
  member: Str,
  since: Moment,
  n: Int,
) -> Moment? {
  require n >= 1
  claim if result is some(nth) { nth > since }
  claim every later: Moment {
    if later >= since {
      (rows_after(rows, member, later).size() >= n) == (result is some(nth) and nth > later)
    }
  }

  ids = ids_after(rows, index, member, since)
  dates = ids.map(id => (rows.get(id) else panic("an index finds only rows that exist")).date())
  prove every date in dates { date > since }
  prove every later: Moment {
    if later >= since {
      dates.count(date => date > later) == rows_after(rows, member, later).size()
    }
  } by {
    list_has_size_of(rows_after(rows, member, later), ids)
  }

  nth_latest(dates, n)
}

pub spec fn rows_after<Row: Dated, By: store.Indexes<Text, Row>>(
  rows: Rows<Row, By>,
  member: Str,
  since: Moment,
) -> SpecMap<Text, Row> {
  rows.contents().filter((_, row) => is_after(row, member, since))
}

spec fn is_after(row: any Dated, member: Str, since: Moment) -> Bool {
  row.entry() is some((owner, date)) and owner == member and date > since
}

// `index` has to find each row by its entry.
pub fn ids_after<Row: Dated, By: store.Indexes<Text, Row>>(
  rows: Rows<Row, By>,
  index: pure fn(By) -> store.Index<(Text, Moment)>,
  member: Str,
  since: Moment,
) -> List<Text> {
  claim result.all_distinct(id => id) and result.size == rows_after(rows, member, since).size()
  claim every id: Text { result.has(id) == rows_after(rows, member, since).has(id) }

  ids = once_each(indexed_after(rows, index, member, since))
  proof list_has_size_of(rows_after(rows, member, since), ids)
  ids
}

fn indexed_after<Row: Dated, By: store.Indexes<Text, Row>>(
  rows: Rows<Row, By>,
  index: pure fn(By) -> store.Index<(Text, Moment)>,
  member: Str,
  since: Moment,
) -> List<Text> {
  claim every id: Text {
    result.has(id) == (rows.row(id) is some(row) and is_after(row, member, since))
  }

  ids = rows.all_by(index).under(member).after((member, since)).keys()
  prove every id in ids { rows.row(id) is some(row) and is_after(row, member, since) }
  prove every id: Text, date: Moment {
    if rows.rows_with(index, (member, date)).has(id) and date > since { ids.has(id) }
  }

  prove every id: Text {
    if rows.row(id) is some(row) and is_after(row, member, since) { ids.has(id) }
  } by {
    // The prover needs to be told which of the index's keys to look under.
    if rows.row(id) is some(row) and row.entry() is some((owner, date)) and owner == member {
      prove rows.rows_with(index, (member, date)).has(id)
    }
  }

  ids
}

fn nth_latest(dates: [Moment], n: Int) -> Moment? {
  require n >= 1
  claim if result is some(nth) { dates.has(nth) }
  claim every later: Moment {
    (dates.count(date => date > later) >= n) == (result is some(nth) and nth > later)
  }

  sorted = dates.sorted()
  at = sorted.size - n
  if at < 0 { return none }
  prove every later: Moment {
    (sorted.count(date => date > later) >= n) == (sorted[at] > later)
  } by {
    later_dates_come_last(sorted, at, later)
  }

  sorted[at]
}

proof fn later_dates_come_last(dates: [Moment], at: Int, later: Moment) {
  require dates.is_sorted(), 0 <= at < dates.size
  claim (dates.count(date => date > later) >= dates.size - at) == (dates[at] > later)
  decreases dates.size

  if at < dates.size - 1 { later_dates_come_last(dates[..dates.size - 1], at, later) }
}
