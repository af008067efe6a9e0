import calls { Edit, Seen }
import test_tabs { css }
import server/scenarios { wait }
import ./depot { open_depot, writing_off }
import ./fixtures { model, with_faults }
import ./main { play }
import ./models

with scenarios

const screens = DeliveryDetails { part: :screen, part_type: "Small", count: 3, crate: "S1" }

test "a delivery is spelled as its model and a check-in would be, and the newest is listed first" {
  play(() => {
    depot = open_depot()
    typed = DeliveryDetails {
      ..screens,
      part_type: " sMALL\u{200b}",
      crate: " río  1",
      note: "Gift",
    }

    _ = depot.bruno.send(Server.deliveries.record(typed))
    _ = depot.deliver(:battery, 500)
    expect depot.deliveries().map(it => (it.part, it.part_type, it.count, it.crate, it.note))
      == [(:battery, "Small", 500, "S1", ""), (:screen, "Small", 3, "RÍO 1", "Gift")]
  })
}

test "a delivery is refused with its reason, and nothing is saved" {
  play(() => {
    depot = open_depot()
    for count in [0, 501] {
      body = `{"details":{"part":"screen","part_type":"Small","crate":"S1","count":` + "{count}}}"
      reply = depot.ana.post("/_calls/deliveries/record", body)
      expect reply.status() == 400 and reply.body.contains("Enter a number from 1 to 500.")
    }

    // The MG has large keyboards, but no model has a large screen.
    expect depot.ana.send(Server.deliveries.record(DeliveryDetails {
      ..screens,
      part_type: "Large",
    })) fails e and e.message == "No listed model has that type of screen."

    expect depot.deliver(:screen, 1, crate: "\u{200e}") fails e and e.field == "crate"
    expect depot.ana.send(Server.deliveries.record(DeliveryDetails {
      ..screens,
      part: :storage,
    })) fails e and e.message == "Storage is only taken in if it's new or has been wiped."

    expect depot.deliveries().is_empty()
  })
}

test "a delivery keeps its type, and fits any model that's given that type, in any capitals" {
  play(() => {
    depot = open_depot()
    _ = depot.deliver(:keyboard, 1)
    fit = depot.deliveries()
    expect fit[0].fits_a_model

    (small, wide) = (model("XO", "Small"), model("XO", "Wide"))
    _ = depot.elena.send(Server.models.update(depot.xo, Edit.of(small, wide)))
    expect depot.deliveries() == [DeliveryRow { ..fit[0], fits_a_model: false }]

    id = depot.elena.send(Server.models.add(model("XO 2", "SMALL")))
    expect depot.deliveries() == fit

    added =
      depot.elena.send(Server.models.list()).first_where(it => it.id == id) else panic("listed")
    depot.elena.send(Server.models.remove(Seen.of(added)))
    expect not depot.deliveries()[0].fits_a_model
  })
}

test "a write-off is refused from a technician, for too many, with no reason, or a second time" {
  play(() => {
    depot = open_depot()
    id = depot.deliver(:screen, 5)
    depot.elena.send(writing_off(id, 2))
    before = depot.ana.send(Server.deliveries.sheet(id))

    expect depot.ana.send(writing_off(id, 1, so_far: 2)) fails e and e.kind is :forbidden
    expect depot.elena.send(writing_off(id, 4, so_far: 2)) fails e
      and e.message == "Only free parts can be written off, and this delivery has 3."
    expect depot.elena.send(writing_off(id, 2)) fails e and e.message.contains("since you looked")
    expect depot.elena.send(writing_off(id + 1, 1)) fails e and e.kind is :not_found
    seen = Seen.of(WrittenOff { delivery_id: id, so_far: 2 })
    for blank in ["", " ", "\u{200e}"] {
      expect depot.elena.send(Server.deliveries.write_off(seen, 1, blank)) fails e
        and e.message == "Give a reason."
    }

    expect depot.ana.send(Server.deliveries.sheet(id)) == before
  })
}

// ## The page

test "an engineer writes parts off, and the history says who and why" with test_tabs {
  play(() => {
    depot = open_depot()
    id = depot.deliver(:screen, 5)
    tab = depot.elena.open_tab("/loose-parts")
    tab.click("Screen, Small")
    for (count, reason) in [("2", "Counted twice"), ("1", "Cracked")] {
      tab.type("How many", count)
      tab.type("Reason", reason)
      tab.click("Write off")
    }

    expect tab.texts(css(".stats dd")) == ["2", "0", "0", "3"]
    expect tab.texts(css(".deed")) == [
      "elena wrote off 1: Cracked",
      "elena wrote off 2: Counted twice",
      "ana recorded the delivery",
    ]
    expect not depot.ana.open_tab("/loose-parts/{id}").is_visible("Write off")
  })
}

test "the form says why it's refused, and storage needs its box ticked each time" with test_tabs {
  play(() => {
    tab = open_depot().ana.open_tab("/")
    tab.click("Loose parts")
    expect tab.is_visible("No deliveries have been recorded yet.")
    tab.type("Part", "storage")
    tab.type("Type", "SATA")
    tab.type("Crate", "s1")
    for (field, typed, refusal) in [
      ("How many", "0", "Enter a number from 1 to 500."),
      ("How many", "501", "Enter a number from 1 to 500."),
      ("How many", "2", "No listed model has that type of storage."),
      ("Type", "large", "Storage is only taken in if it's new or has been wiped."),
    ] {
      tab.type(field, typed)
      tab.press("tab")
      tab.click("Record the delivery")
      expect tab.texts(css(".field-error")) == [refusal]
    }

    tab.click("This storage is new or has been wiped")
    tab.press_in("Crate", "enter")
    expect tab.is_focused("Note") and tab.is_visible("No deliveries have been recorded yet.")
    tab.click("Record the delivery")
    expect tab.texts(css("tbody td")) == ["Storage, Large", "S1", "2", "2", "0", "0", "0"]
    tab.type("Part", "storage")
    expect not tab.is_checked("This storage is new or has been wiped")
  })
}

test "a shortage's card fills in the form, which is empty again once it's saved" with test_tabs {
  play(() => {
    depot = open_depot()
    part_type = "10.1\" & 50% #2+"
    model_id = depot.elena.send(Server.models.add(model("Odd", part_type)))
    for serial in ["A", "B"] {
      _ = depot.add(serial, with_faults([:battery]), model_id: model_id)
    }

    tab = depot.ana.open_tab("/shortages")
    tab.click("Record a delivery of battery, {part_type}")
    labels = ["Part", "Type", "How many", "Crate"]
    expect labels.map(it => tab.value(it)) == ["battery", part_type, "2", ""]

    tab.type("Crate", "s1")
    tab.set_network(each(:ok, :lost_reply(1)))
    tab.click("Record the delivery")
    wait(1m)
    expect depot.deliveries().map(it => (it.part, it.part_type, it.count))
      == [(:battery, part_type, 2)]
    expect labels.map(it => tab.value(it)) == ["screen", "", "", ""]
  })
}

test "a form that was left unsaved doesn't spill into another card's" with test_tabs {
  play(() => {
    depot = open_depot()
    _ = depot.add("A", with_faults([:screen, :storage]))
    tab = depot.ana.open_tab("/shortages")
    tab.click("Record a delivery of screen, Small")
    tab.type("How many", "7")
    for link in ["Shortages", "Record a delivery of storage, Small"] { tab.click(link) }
    expect ["Part", "How many"].map(it => tab.value(it)) == ["storage", "1"]
    expect not tab.is_checked("This storage is new or has been wiped")
  })
}

test "a long list of deliveries comes in pages" with test_tabs {
  play(() => {
    depot = open_depot()
    for number in 1..=26 { _ = depot.deliver(:screen, 1, crate: "S{number}") }
    tab = depot.ana.open_tab("/loose-parts")
    expect tab.count(css("tbody tr")) == 25
    tab.click("Next page")
    expect tab.texts(css("tbody td:nth-child(2)")) == ["S1"]
  })
}
