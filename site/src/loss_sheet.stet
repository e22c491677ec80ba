// The table of lost time, as CSV for a spreadsheet.
import csv
import unicode
import ../../src/losses { Hold, Losses }
import ./loss_table { missing_title, several_title }

// Without this, Excel garbles accents.
const byte_order_mark = "\u{feff}"

pub fn write(lost: Losses) -> Text {
  var sheet = csv.Writer.for_people(',', [:words])
  sheet.write_row(["cause", "measure", "held_minutes", "alone_minutes"])
  for Hold { equipment, measure, held, alone, .. } in lost.holds {
    // The writer doesn't mark " =1+1", which a spreadsheet that trims its cells would run.
    sheet.write_row([unicode.trim(equipment), measure.name, "{held}", "{alone}"])
  }

  sheet.write_row([several_title, "", "", "{lost.several}"])
  sheet.write_row([missing_title, "", "", "{lost.missing}"])
  "{byte_order_mark}{sheet.take_text()}"
}
