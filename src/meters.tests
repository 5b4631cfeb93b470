import test_tabs { css, role }
import server/scenarios
import ./helpers { add_team }
import ./institute { Institute }
import ./main { play }

with scenarios

test "a meter is added, retired and deleted" with test_tabs {
  play(() => {
    Institute { facility, .. } = Institute()
    tab = facility.open_tab("/labs/{add_team(facility, "MRI", "cy").id}?tab=meters")
    tab.click("Add a meter")
    tab.type("Name", "Cellar")
    tab.type(role(:field, "First month"), "February 2027")
    tab.type("Starting reading (m³)", "1200.5")
    tab.click("Save meter")
    expect tab.texts(css("tbody tr"))[1] == "Cellar February 2027 Still in use 1,200.50 m³"

    tab.click("Edit Cellar")
    tab.type(role(:field, "Last month"), "January 2027")
    tab.click("Save meter")
    expect tab.is_visible("The last month can't be before the first.")
    tab.type(role(:field, "Last month"), "March 2027")
    tab.click("Save meter")
    expect tab.texts(css("tbody tr"))[1] == "Cellar February 2027 March 2027 1,200.50 m³"

    tab.click("Delete Cellar")
    tab.click(role(:button, "Delete"))
    expect tab.texts(css("tbody tr")) == ["MRI hall January 2027 Still in use 1,000.00 m³"]
  })
}

test "a lab manager sees their own meters only, and can't change them" with test_tabs {
  play(() => {
    Institute { nmr, epr, .. } = Institute()
    tab = nmr.manager.open_tab("/labs/{nmr.id}?tab=meters")
    expect tab.is_visible("NMR hall")
    expect not tab.is_visible("Add a meter") and not tab.is_visible("Edit NMR hall")

    meter = copy nmr.manager.send(Server.meters.list(nmr.id))[0]
    wound_back = Edit.of(meter.details, MeterDetails { ..meter.details, start: 0 })
    expect nmr.manager.send(Server.meters.update(nmr.id, meter.id, wound_back)) fails e
      and e.kind is :forbidden
    expect nmr.manager.send(Server.meters.add(nmr.id, meter.details)) fails e
      and e.kind is :forbidden
    expect nmr.manager.send(Server.meters.delete(Seen.of(meter))) fails e and e.kind is :forbidden
    expect epr.manager.send(Server.meters.list(nmr.id)) fails e and e.kind is :not_found
  })
}
