// A month's charges as a spreadsheet, for the finance office.
import csv
import icons { Icon }
import ../../share/report { Report, Row }

const headings: List<Text> = [
  "Month", "Lab", "Account", "Taken (L)", "Gas (m³)", "Credited (L)", "Lost (L)", "New helium",
  "Recycling", "Total", "Currency", "Brought in (L)", "Carried on (L)", "Used (L)",
]

pub view DownloadButton(shown: Report) {
  <button
    on.click={Files.download(
      Files.from_bytes("helium-{shown.month}.csv", "text/csv", sheet(shown))
    )}
  >
    <Icon name={icons.download}/> "Download CSV"
  </button>
}

fn sheet(shown: Report) -> Text {
  var writer = csv.Writer.for_people(',', [:general, :words, :words])
  writer.write_row(headings)
  for row in shown.rows {
    Row { lab_name, account_code, recovery: some(recovery), charge: some(charge), .. } =
      row else panic("a closed month has every figure")
    writer.write_row([
      "{shown.month}",
      lab_name,
      account_code,
      "{recovery.taken}",
      "{recovery.gas}",
      "{recovery.credited}",
      "{recovery.lost()}",
      "{charge.helium}",
      "{charge.recycling}",
      "{charge.total()}",
      shown.currency,
      "{recovery.brought_in}",
      "{recovery.carried_on}",
      "{recovery.used()}",
    ])
  }

  // Excel needs this mark to read the file as UTF-8.
  "\u{feff}{writer.take_text()}"
}
