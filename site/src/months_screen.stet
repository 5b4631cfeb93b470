// The list of every month in the books.
import ../../src/history
import ./history_table { HistoryTable }
import ./layout { Shell }

view MonthsScreen() at "/months" in Shell {
  live summaries = await Server.history.of_institute()

  <title>"Monthly bills"</title>
  <hgroup><h1>"Monthly bills"</h1><p>"A month's charges are final once it's closed."</p></hgroup>
  <HistoryTable summaries={@summaries}/>
}
