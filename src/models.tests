import test_tabs { css }
import server/scenarios { anonymous }
import ./account { joined }
import ./fixtures { lookalikes, model, put_model }
import ./main { play }
import ./people { invited }

with scenarios

test "a new depot has no models, and a visitor can't ask for them" with test_tabs {
  play(() => {
    expect joined("ana").open_tab("/models").is_visible("No models are listed yet.")
    expect anonymous().send(Server.models.list()) fails e and e.kind is :signed_out
  })
}

test "an engineer lists a model, and sees which parts it shares" with test_tabs {
  play(() => {
    (elena, _) = invited("elena", :engineer)
    _ = elena.send(Server.models.add(model("XO", "Small")))
    tab = elena.open_tab("/models")
    tab.click("Add a model")
    tab.type("Name", "MG")
    tab.type("Screen", "sm")
    tab.click(css("[role=option]"))
    tab.type("Keyboard", "Large")
    tab.type("Battery", " SMALL ")
    tab.click("Save")
    expect tab.count(css(".field-error")) == 1
    tab.type("Storage", "SATA")
    tab.click("Save")
    expect tab.texts(css("tbody .part-type"))
      == ["Small", "Large", "Small", "SATA", "Small", "Small", "Small", "Small"]
    expect tab.texts(css("tbody small")) == [
      "Shared with XO", "Not shared", "Shared with XO", "Not shared",
      "Shared with MG", "Not shared", "Shared with MG", "Not shared",
    ]

    tab.click("Edit MG")
    tab.type("Screen", "Wide")
    tab.click("Save")
    expect tab.texts(css("tbody small")).count(it => it == "Not shared") == 6
    tab.click("Remove XO")
    tab.click("Remove")
    expect tab.texts(css("tbody strong")) == ["MG"]
  })
}

test "a model isn't listed twice, or overwritten from a screen that's out of date" {
  play(() => {
    (elena, _) = invited("elena", :engineer)
    xo = model("XO", "Small")
    id = elena.send(Server.models.add(xo))
    expect elena.send(Server.models.add(model(" xo", "Large"))) fails e
      and e.message == "That model is already listed."
    _ = elena.send(Server.models.update(id, Edit.of(xo, model("XO", "Large"))))
    expect elena.send(Server.models.update(id, Edit.of(xo, model("XO-1", "Small")))) fails e
      and e.code == "changed_elsewhere"
  })
}

test "types that look the same are shared, and names that look the same are refused" {
  play(() => {
    (elena, _) = invited("elena", :engineer)
    _ = elena.send(Server.models.add(model("XO 1", "10 in")))
    _ = elena.send(Server.models.add(model("MG", each("10  in", "10\u{a0}in", "10 in\u{200b}"))))
    expect elena.send(Server.models.list()).map(it => it.details)
      == [model("MG", "10 in"), model("XO 1", "10 in")]
    expect elena.send(Server.models.add(model("XO  1\u{200e}", "Large"))) fails e
      and e.message == "That model is already listed."
  })
}

test "no character that can't be seen tells two models or two types apart" {
  var db = State {}
  db.models.insert("first", tidied(db, "first", model("A 1", "A 1")))
  for typed in lookalikes() {
    expect tidied(db, "second", model("B", typed)).types == model("B", "A 1").types
    expect tidied(db, "second", model(typed, "B")) fails e and e.field == "name"
  }
}

test "a name or a type that only looks blank is refused at its field" {
  expect tidied(State {}, "new", model("\u{200e}", "B")) fails e
    and e == calls.invalid("Enter a name of up to 60 characters.", field: "name")
  expect tidied(State {}, "new", model("A", "\u{200e}")) fails e
    and e == calls.invalid("Enter a type of up to 60 characters.", field: "types.screen")
}

test "a model keeps the type that it shares, even if an older one looks the same" {
  var db = State {}
  for (id, part_type) in [("a", "10  in"), ("b", "10 in"), ("c", "10 in")] {
    put_model(edit db, id, id, part_type)
  }

  expect tidied(db, "c", model("C", "10 in")).types.screen == "10 in"
  expect tidied(db, "a", model("A", "10  in")).types.screen == "10 in"
}

test "a technician can read the models, but not change them" with test_tabs {
  play(() => {
    (ana, details) = (joined("ana"), model("XO", "Small"))
    id = invited("elena", :engineer).0.send(Server.models.add(details))
    tab = ana.open_tab("/models")
    expect tab.is_visible("XO")
      and not tab.is_visible("Edit XO")
      and not tab.is_visible("Add a model")
    expect ana.send(Server.models.add(model("MG", "Small"))) fails e and e.kind is :forbidden
    expect ana.send(Server.models.update(id, Edit.of(details, details))) fails e
      and e.kind is :forbidden
    expect ana.send(Server.models.remove(Seen.of(ListedModel { id, details }))) fails e
      and e.kind is :forbidden
  })
}
