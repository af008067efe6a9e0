// The form for checking in one laptop after another. laptops.tests has what the server accepts.
import test_tabs { BrowserTab, css }
import server/scenarios { wait }
import ../share/parts { Part }
import ./depot { Depot, looks_right, open_depot, red }
import ./fixtures { with_faults, wrecked_with }
import ./main { play }

with scenarios

const save = "Save and check in the next"

fn fill_in(tab: BrowserTab, serial: Str, model: Str, crate: Str) {
  tab.type("Crate", crate)
  tab.type("Model", model)
  tab.type("Serial number", serial)
}

// The serial number, the model and the crate that it was saved with.
fn saved(depot: Depot, id: Int) -> Text {
  sheet = depot.sheet(id)
  "{sheet.record.details.serial} {sheet.model} {sheet.record.details.crate}"
}

// The serial number, the model and the crate that the form has.
fn shown(depot: Depot, tab: BrowserTab) -> Text {
  model = if tab.value("Model") == depot.xo {
    "XO"
  } else if tab.value("Model") == depot.mg {
    "MG"
  } else {
    "none"
  }

  "{tab.value("Serial number")} {model} {tab.value("Crate")}"
}

// ## Saving

test "a save keeps the crate and the model for the next laptop, and leaves no field red"
    with test_tabs {
  play(() => {
    depot = open_depot()
    tab = depot.ana.open_tab("/check-in")
    tab.resize(each(1280, 390), 800)
    fill_in(tab, "a1", "XO", "Salto 1")
    for choice in ["Screen: Faulty", "Battery: Missing"] { tab.click(choice) }
    expect tab.attribute(css(".drawing"), "aria-label")
      == "Screen faulty, Keyboard works, Battery missing, Storage not wiped"
    for target in ["Its storage has been wiped", save] { tab.click(target) }

    expect tab.texts(css(".recent a")) == ["A1"]
    expect shown(depot, tab) == " XO Salto 1" and tab.is_focused("Serial number")
    expect tab.is_checked("Screen: Works") and not tab.is_checked("Its storage has been wiped")
    expect looks_right(tab)
    for crate in ["", "C2"] {
      tab.type("Crate", crate)
      expect looks_right(tab)
    }

    tab.type("Serial number", "A2")
    tab.click(save)
    expect saved(depot, 2) == "A2 XO C2" and looks_right(tab)
  })
}

test "each choice at check-in is drawn and saved for the right part" with test_tabs {
  play(() => {
    part: Part = each(:screen, :keyboard, :battery, :storage)
    depot = open_depot()
    tab = depot.ana.open_tab("/check-in")
    fill_in(tab, "A1", "XO", "C1")
    tab.click("{part.label}: Faulty")
    tab.click("It's beyond repair (dead mainboard or broken case)")
    expect tab.count(css(".dead .piece.{part.name}.faulty")) == 1
      and tab.count(css(".piece.faulty")) == 1
    tab.click(save)
    expect depot.details(1).condition == wrecked_with([part], is_wiped: false)
  })
}

test "nothing else of a saved laptop comes back, even after a visit to another screen or a reload"
    with test_tabs {
  play(() => {
    tab = open_depot().ana.open_tab("/check-in")
    fill_in(tab, "S1", "XO", "C1")
    tab.type("Note", "Cracked")
    for target in ["Screen: Faulty", "Its storage has been wiped", save] { tab.click(target) }
    match each(0, 1, 2, 3) {
      0 => {}
      1 => for link in ["Laptops", "Check in"] { tab.click(link) }
      2 => {
        tab.click("Laptops")
        tab.back()
      }
      else => tab.reload()
    }

    expect tab.value("Serial number") == "" and tab.value("Note") == ""
    expect tab.is_checked("Screen: Works") and not tab.is_checked("Its storage has been wiped")
    expect tab.count(css("#notices")) == 0
  })
}

test "the last five laptops are listed, until the page is reloaded" with test_tabs {
  play(() => {
    tab = open_depot(share_screens: false).ana.open_tab("/check-in")
    for number in 1..=6 {
      fill_in(tab, "s{number}", "XO", "C1")
      tab.click(save)
    }

    expect tab.texts(css(".recent a")) == ["S6", "S5", "S4", "S3", "S2"]
    for link in ["Shortages", "Check in"] { tab.click(link) }
    expect tab.texts(css(".recent a")) == ["S6", "S5", "S4", "S3", "S2"]
    tab.reload()
    expect tab.is_visible(save) and tab.count(css(".recent a")) == 0
  })
}

// ## Refusals

test "a serial number that's refused is marked and says why, until one is saved" with test_tabs {
  play(() => {
    depot = open_depot()
    tab = depot.ana.open_tab("/check-in")
    fill_in(tab, "S1", "XO", "C1")
    for _ in 0..2 { tab.click(save) }
    expect tab.attribute("Serial number", "aria-invalid") == "true"
    expect tab.texts(css(".field-error")) == ["Enter a serial number of up to 40 characters."]

    for (serial, model, crate) in [("S1", "XO", "C1"), (" s1", "MG", "C2")] {
      fill_in(tab, serial, model, crate)
      tab.click(save)
      expect tab.attribute("Serial number", "aria-invalid") == "true"
      expect tab.texts(css(".field-error")) == ["S1 is already checked in, in crate C1."]
    }

    tab.type("Serial number", "S2")
    tab.click(save)
    expect saved(depot, 2) == "S2 MG C2" and looks_right(tab)
  })
}

test "an accented serial number is saved in capitals, and only checked in once" with test_tabs {
  play(() => {
    depot = open_depot()
    tab = depot.ana.open_tab("/check-in")
    for serial in ["ñ1", "Ñ1"] {
      fill_in(tab, serial, "XO", "Río Negro")
      tab.click(save)
    }

    expect tab.is_visible("Ñ1 is already checked in, in crate RÍO NEGRO.")
    tab.type("Serial number", "N1")
    tab.click(save)
    expect tab.texts(css(".recent a")) == ["N1", "Ñ1"]
    expect depot.details(1).serial == "Ñ1"

    tab.visit("/laptops/2/edit")
    tab.type("Serial number", "ñ1")
    tab.click("Save")
    expect tab.is_visible("Ñ1 is already checked in, in crate RÍO NEGRO.")
  })
}

test "a crate or a model that's refused says why at its own field" with test_tabs {
  play(() => {
    tab = open_depot().ana.open_tab("/check-in")
    fill_in(tab, "S1", "Choose…", "C1")
    tab.click(save)
    expect tab.texts(css(".fields .field-error")) == ["This is required."]
      and tab.is_focused("Model")
    fill_in(tab, "S1", "XO", "ß".repeat(21))
    tab.click(save)
    expect tab.texts(css(".fields .field-error")) == ["Name the crate, in up to 40 characters."]
  })
}

test "missing storage can't be marked as wiped, and what was typed stays" with test_tabs {
  play(() => {
    tab = open_depot().bruno.open_tab("/check-in")
    fill_in(tab, "A2", "MG", "C2")
    for target in ["Storage: Missing", "Its storage has been wiped", save] { tab.click(target) }
    expect tab.has_text(css("form"), "Storage that's missing can't be marked as wiped.")
    expect tab.value("Serial number") == "A2" and tab.count(css(".recent a")) == 0
  })
}

// ## Scanners
// enter.tests has what's true of Enter in every form.

test "scanning twice doesn't check in a laptop that nobody has looked at" with test_tabs {
  play(() => {
    tab = open_depot().ana.open_tab("/check-in")
    fill_in(tab, "A1", "XO", "C1")
    tab.press_in("Serial number", "enter")
    tab.press("enter")
    expect tab.count(css(".recent a")) == 0 and tab.value("Serial number") == "A1"
  })
}

test "Enter only checks a laptop in from the button, whichever field a scan lands in"
    with test_tabs {
  play(() => {
    tab = open_depot().ana.open_tab("/check-in")
    fill_in(tab, "A1", "XO", "C1")
    for tabs in 0..30 {
      tab.click("Crate")
      for _ in 0..tabs { tab.press("tab") }
      if tab.is_focused(save) { break }
      tab.press("enter")
      expect tab.count(css(".recent a")) == 0
    }

    tab.press("enter")
    expect tab.texts(css(".recent a")) == ["A1"]
  })
}

// ## While a save is under way

test "the crate and the model carry over to a serial number that's typed during the save"
    with test_tabs {
  is_first = each(false, true)
  play(() => {
    depot = open_depot()
    tab = depot.ana.open_tab("/check-in")
    if not is_first {
      fill_in(tab, "S1", "XO", "C1")
      tab.click(save)
    }

    fill_in(tab, "S2", "MG", "C2")
    tab.click("Its storage has been wiped")
    tab.set_network(:late_request(3s))
    tab.click(save)
    tab.type("Serial number", "S3")
    wait(5s)
    expect shown(depot, tab) == "S3 MG C2" and not tab.is_checked("Its storage has been wiped")
    id = if is_first { 1 } else { 2 }
    expect saved(depot, id) == "S2 MG C2" and looks_right(tab)

    tab.click(save)
    expect saved(depot, id + 1) == "S3 MG C2"
  })
}

test "a crate that's half typed when the reply comes can be finished" with test_tabs {
  play(() => {
    depot = open_depot()
    tab = depot.ana.open_tab("/check-in")
    fill_in(tab, "S1", "XO", "C1")
    tab.set_network(:late_request(3s))
    tab.click(save)
    wait(each(0s, 2s))
    tab.type("Crate", "C")
    wait(5s)
    tab.press("2")
    expect ["Serial number", "Crate"].map(it => tab.value(it)) == ["", "C2"]
    expect tab.count(css("#notices")) == 0
  })
}

test "a crate that's selected when the reply comes is still replaced by what's typed next"
    with test_tabs {
  play(() => {
    tab = open_depot().ana.open_tab("/check-in")
    fill_in(tab, "S1", "XO", "C1")
    tab.set_network(:late_request(3s))
    tab.click(save)
    tab.press_in("Crate", "ctrl+a")
    wait(5s)
    tab.press("2")
    expect tab.value("Crate") == "2"
  })
}

test "no field is red after a save during which the crate and the model were changed"
    with test_tabs {
  play(() => {
    depot = open_depot()
    tab = depot.ana.open_tab("/check-in")
    fill_in(tab, "S1", "XO", "C1")
    tab.set_network(:late_request(3s))
    tab.click(save)
    tab.type("Crate", "C2")
    tab.type("Model", "MG")
    wait(5s)
    expect saved(depot, 1) == "S1 XO C1" and shown(depot, tab) == " MG C2"
    expect looks_right(tab)
  })
}

// ## Whatever is done, and whenever the replies come

type CrateName = c1 | c2 | c3
type Choice = crate(CrateName) | model(is_mg: Bool) | pause
type Lag = none_at_all | late_request | late_reply | lost_reply

// What's done between one press of the button and the next. A save takes about one and a half
// pauses.
data Turn { before_serial: [Choice; 2], after_serial: [Choice; 2], looks_away: Bool, lag: Lag }

test "each laptop is checked in with the crate and the model that were last chosen" (
  turns: [Turn; 4],
) with test_tabs {
  set_time_limit(5m)
  play(() => {
    depot = open_depot()
    tab = depot.ana.open_tab("/check-in")
    fill_in(tab, "", "XO", "C1")
    var model = "XO", crate = "C1", expected = List<Text>()
    for i, turn in turns {
      for choice in turn.before_serial { choose(tab, choice, edit model, edit crate) }
      if turn.looks_away {
        tab.click("Laptops")
        wait(10s)
        tab.click("Check in")
      }

      tab.type("Serial number", "S{i}")
      for choice in turn.after_serial { choose(tab, choice, edit model, edit crate) }
      wait(10s)  // The button takes no press until the last save has been answered.
      set_lag(tab, turn.lag)

      // A serial number that's left before the reply comes is quoted, and the next press is
      // stopped.
      if tab.value("Serial number") == "" and turn.after_serial.any(it => it != :pause) {
        expect tab.has_text(css("#notices"), "didn't take what you typed: “S{i}”")
        tab.type("Serial number", "S{i}")
        tab.click(save)
        wait(3s)
      }

      tab.click(save)
      expected.push("S{i} {model} {crate}")
    }

    wait(10s)
    expect List.filled_by(turns.size, i => saved(depot, i + 1)) == expected
  })
}

fn choose(tab: BrowserTab, choice: Choice, edit model: Text, edit crate: Text) {
  match choice {
    :crate(name) => {
      crate = name.name.upper_ascii()
      tab.type("Crate", crate)
    }
    :model(is_mg) => {
      model = if is_mg { "MG" } else { "XO" }
      tab.type("Model", model)
    }
    :pause => wait(2s)
  }
}

fn set_lag(tab: BrowserTab, lag: Lag) {
  tab.set_network(match lag {
    :none_at_all => :ok
    :late_request => :late_request(3s)
    :late_reply => :late_reply(3s)
    :lost_reply => :lost_reply(1)
  })
}

type Mistake = no_serial | taken_serial | long_serial | no_crate | long_crate | no_model | long_note

// None of these is a mistake.
type Fidget = retype_crate | change_model | erase_serial | next_field | pause

// The fidgets begin as soon as the button has been pressed, so some come before the reply.
data Attempt { mistake: Mistake?, lag: Lag, fidgets: [Fidget; 4] }

test "a field looks wrong just from when it's refused until a laptop is saved" (
  attempts: [Attempt; 3],
) with test_tabs {
  set_time_limit(5m)
  play(() => {
    depot = open_depot()
    _ = depot.add("TAKEN", with_faults([]))
    tab = depot.ana.open_tab("/check-in")
    for i, attempt in attempts {
      if attempt.mistake is some(mistake) {
        fill_in(tab, "S{i}", "XO", "C1")
        (field, text) = entry_for(mistake)
        tab.type(field, text)
        press_save(tab)
        expect tab.count(css(red)) == 1 and tab.attribute(field, "aria-invalid") == "true"
        expect tab.count(css(".field-error")) == 1
        tab.type("Note", "")
      }

      fill_in(tab, "S{i}", "XO", "C1")
      set_lag(tab, attempt.lag)
      press_save(tab)
      for fidget in attempt.fidgets { fidget_with(tab, fidget) }
      wait(10s)
      expect saved(depot, i + 2) == "S{i} XO C1" and looks_right(tab)
      tab.set_network(:ok)
    }
  })
}

// If the form missed a key during the last save, it stops one press to say so.
fn press_save(tab: BrowserTab) {
  tab.click(save)
  if not tab.has_text(css("form"), "was missed while the form was busy") { return }
  wait(3s)
  tab.click(save)
}

fn entry_for(mistake: Mistake) -> (Text, Text) {
  match mistake {
    :no_serial => ("Serial number", "")
    :taken_serial => ("Serial number", "taken")
    :long_serial => ("Serial number", "S".repeat(41))
    :no_crate => ("Crate", "")
    :long_crate => ("Crate", "ß".repeat(21))
    :no_model => ("Model", "Choose…")
    :long_note => ("Note", "n".repeat(501))
  }
}

fn fidget_with(tab: BrowserTab, fidget: Fidget) {
  match fidget {
    :retype_crate => {
      tab.type("Crate", "")
      expect looks_right(tab)
      tab.type("Crate", "C2")
    }
    :change_model => tab.type("Model", "MG")
    :erase_serial => for key in ["x", "backspace"] { tab.press_in("Serial number", key) }
    :next_field => tab.press("tab")
    :pause => wait(2s)
  }

  expect looks_right(tab)
}
