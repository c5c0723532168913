// Works out what a report should say about beats, from a model's rows for all the groups.
import ./model
import ./printed { Beats, Row }

pub fn with_beats(rule: Int, lamps: Int, rows: [Row]) -> List<Row> {
  rows.map(row => Row { ..row, beat: model.beat(rule, lamps, row.on) })
}

pub fn ranked_by_beat(rows: [Row]) -> List<Row> {
  rows.sorted_by(row => (-beat_of(row), -row.starts, row.on))
}

pub fn summary_of_beats(rows: [Row], bar: Int) -> Beats {
  Beats {
    sliding: rows.sum(row => if beat_of(row) == 1 and row.period > 1 { row.starts } else { 0 }),
    brief: rows.sum(row => if 2 <= beat_of(row) < bar { row.starts } else { 0 }),
    lively: rows.sum(row => if beat_of(row) >= bar { row.starts } else { 0 }),
    longest: rows.map(row => beat_of(row)).max() else panic("there's a cycle"),
  }
}

fn beat_of(row: Row) -> Int { row.beat else panic("the row has its beat") }
