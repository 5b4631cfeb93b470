// Scenes run the real main on a simulated network, disk and clock.
import server/rules
import server/scenarios
import server/store
import ./helpers { signed_in }  // so that stet eval has it
import ./state { Lab }

// Starts the server and runs a scene.
pub fn play(scene: fn()) { scenarios.run(main, settings: usual_settings(), scene) }

// Put any settings that the server needs here, as in "LIMIT=5".
pub fn usual_settings() -> List<Text> {
  [
    "ADMIN_EMAIL=admin@example.com",
    "ADMIN_PASSWORD=a-password",
    "SMTP={scenarios.mail_relay_address("smtp")}",
    "MAIL_FROM=app@example.com",
    "SITE_URL=https://app.example",
  ]
}

// An earlier release's books, which had laxer rules. A start fills in the other tables.
type OldBooks { labs: store.Table<Text, Lab> = store.Table() }

OldBooks is store.Tables

OldBooks is saved_state.Stored {
  keeps_members = true
  keeps_jobs = true

  fn rules(_before: OldBooks, _after: OldBooks, edit _tx: saved_state.Tx) {}
}

fn save_lookalike_labs() {
  old_database = saved_state.Database<OldBooks>.new()
  with saved_state.Store = old_database.open(state.store_options) {
    old_database.change(rules.no_caller(), (db, _) => {
      db.labs.put("1", Lab { name: "Alpha", account_code: "", manager_ids: [] })
      db.labs.put("2", Lab { name: "Al\u{200b}pha", account_code: "", manager_ids: [] })
    })
  }
}

pub fn main_on_lookalike_labs() -> u8 {
  save_lookalike_labs() catch e { panic("the old books weren't saved: {e}") }
  main()
}
