// A year's figures as a file, for a collaboration meeting.
import browser
import csv
import ../../src/standings { Standings }

// It has a row for each institute in each month.
pub fn download(year: Int, all: Standings) {
  var sheet = csv.Writer.for_people(',', [:general, :words, :words])
  sheet.write_row(["Month", "Institute", "Short name", "Member days", "Earned", "Share", "Balance"])
  for i, month in all.months {
    for row in all.rows {
      it = row.months[i]
      sheet.write_row([
        "{month}",
        row.name,
        row.short_name,
        "{it.days}",
        "{it.earned}",
        "{it.share}",
        "{it.balance()}",
      ])
    }
  }

  // Without the byte-order mark, Excel garbles accented letters.
  Files.download(File(["\u{feff}{sheet.take_text()}"], "shift-credit-{year}.csv"))
}
