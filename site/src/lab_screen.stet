// One lab, as its managers and the facility manager see it.
import time { YearMonth }
import ../../src/logbook
import ./lab_meters { Meters }
import ./layout { Shell }

view LabScreen(id: Text, month: YearMonth? = none) at "/labs/{id}" in Shell {
  live book = await Server.logbook.read(id, month)

  <title>{@book.lab_name}</title>
  <header><h1>{@book.lab_name}</h1></header>
  <Meters book={@book}/>
}
