// A minimum's impact as a CSV file, for whoever has to write to the customers.
import browser
import csv
import time
import ../../share/platforms { Platform }
import ../../src/plan { Impact }
import ./split_views

pub fn download(platform: Platform, counted_on: time.Date, impact: Impact) {
  var sheet = csv.Writer.for_programs(',')
  sheet.write_row(["Release", "Phone system", "Customers", "Group"])
  for square in impact.squares.sorted_by(it => (it.release, it.system)) {
    sheet.write_row([
      "v{square.release}",  // Without the letter, a spreadsheet would turn 5.10 into 5.1.
      platform.system_name(square.system),
      "{square.customers}",
      Text(split_views.label(square.group)),
    ])
  }

  name = "{platform}-minimum-{impact.choice.minimum}-counts-{counted_on}.csv"
  Files.download(File([sheet.take_text()], name))
}
