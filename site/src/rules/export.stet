// A plan as the end of a link, and a month as a spreadsheet.
import codec
import csv
import json
import time { YearMonth }
import ./plan { Plan }
import ./ranking { Ranking, Standing }
import ./units { Megabits, minutes_per_reading }

pub const link_prefix = "plan="

// This goes after a link's "#", which browsers don't send, so no server sees the owner's prices.
pub fn fragment_for(plan: Plan) -> Text { "{link_prefix}{codec.base64_url(json.encode(plan))}" }

pub fn plan_in(fragment: Str) -> Plan? {
  encoded = try fragment.strip_prefix(link_prefix)
  bytes = try codec.from_base64_exact(encoded, codec.base64_url_safe)
  json.try_decode<Plan>(try bytes.utf8())
}

// The megabits are exact, so that a spreadsheet can check the bill.
data Row {
  begins: Moment,
  daily_megabits: Megabits,
  backup_megabits: Megabits,
  spike_megabits: Megabits,
  total_megabits: Megabits,
  rank: Int,
  standing: Standing,
}

Row is csv.Csv

pub fn readings_csv(month: YearMonth, ranked: Ranking) -> Text {
  var rows = List<Row>()
  for position, reading in ranked.by_height {
    rows.push(Row {
      begins: month.first_day().start_of_day() + 1m * (reading.at * minutes_per_reading),
      daily_megabits: reading.daily,
      backup_megabits: reading.backup,
      spike_megabits: reading.spikes,
      total_megabits: reading.height,
      rank: position + 1,
      standing: ranked.standing_of(position + 1),
    })
  }

  var out = csv.Writer.for_programs(',')
  out.write_header<Row>()
  for row in rows.sorted_by(row => row.begins) {
    out.write_record(row) catch _ { panic("a reading has nothing that CSV can't hold") }
  }

  out.take_text()
}

pub proof fn a_link_gives_back_its_plan(plan: Plan) { claim plan_in(fragment_for(plan)) == plan }
