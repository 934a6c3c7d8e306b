// Analysts' recurring reports.
part of state

pub type Title = Text where 1 <= it.char_count() <= 200
pub type Cadence = daily | weekly | monthly | quarterly | yearly
pub data Report { title: Title, cadence: Cadence, needs: Frozen<Scope> }

pub fn State.report_needs(self, analyst_id: Str, table: Str) -> List<Frozen<Scope>> {
  claim every key: ReportKey {
    (owner, on_table, _) = key
    if owner == analyst_id and on_table == table and @reports.row(key) is some(report) {
      any needs in result { identical(needs, report.needs) }
    }
  }

  claim every needs in result {
    any key: ReportKey {
      (owner, on_table, _) = key
      owner == analyst_id
        and on_table == table
        and @reports.row(key) is some(report)
        and identical(needs, report.needs)
    }
  }

  @reports.all().under((analyst_id, table)).values().map(report => report.needs)
}
