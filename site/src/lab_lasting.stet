// The fills that would last beyond one month, where a lab says that one has run out.
import calls
import extra/data_table
import ../../share/months { month_name }
import ../../src/logbook { Logbook }
import ../../src/run_outs { LastingFill }
import ./lab_fills { Amount }
import ./parts { one_page }
import ./show

// This is the page's `LastingFill.ran_out_this_month`, since that method stays on the server.
pub fn ran_out_this_month(fill: LastingFill) -> Bool { fill.marked_by is not none }

pub view LastingFills(book: Logbook) {
  live columns = [
    data_table.column("details.date", "Date"),
    data_table.column("details.liters", "Amount"),
    data_table.column("status", "Status", has_data: false),
    data_table.actions_column("Actions", width: 96),
  ]
  var query = one_page
  live table =
    data_table.table(book.lasting, fill => fill.id, @columns, @query, on.query: @query = value)

  <section class="card stack lasting" aria-label="Lasting fills">
    <hgroup>
      <h2>"Lasting fills"</h2>
      <p>
        "These are due to last beyond {month_name(book.month)}. One that ran out adds nothing to the allowance from then on."
      </p>
    </hgroup>
    <data_table.Table table={@table} label="Lasting fills">
      view cell(fill, field) {
        match field {
          "details.date" => <div>
            {show.day(fill.details.date)}
            <small class="muted fine-print">{fill.details.note}</small>
          </div>
          "details.liters" => <Amount details={fill.details} ran_out={fill.ran_out}/>
          "status" => <Status fill={fill}/>
          "actions" => if book.is_open { <MarkButton book={book} fill={fill}/> }
          else => "{@table.cell_text(fill, field)}"
        }
      }
    </data_table.Table>
  </section>
}

view Status(fill: LastingFill) {
  if ran_out_this_month(fill) {
    <div>
      <span class="badge warning">"Run out"</span>
      if fill.marked_by is some(signed) {
        <small class="muted fine-print">"Marked by {show.signature(signed)}"</small>
      }
    </div>
  } else {
    "In use"
  }
}

// This is one button, so that it keeps the focus when it's pressed.
view MarkButton(book: Logbook, fill: LastingFill) {
  live decision = calls.deciding_on(fill)
  live what = "the {show.liters(fill.details.liters)} of {show.day(fill.details.date)}"
  live is_marked = ran_out_this_month(fill)

  <button
    class="small screen-only"
    aria-label={if @is_marked { "Undo the mark on {@what}" } else { "Ran out: {@what}" }}
    on.click={
      if @is_marked {
        await Server.run_outs.undo(book.lab_id, book.month, @decision.seen)
      } else {
        await Server.run_outs.mark(book.lab_id, book.month, @decision.seen)
      }
    }
  >
    if @is_marked { "Undo" } else { "Ran out" }
  </button>
}
