// A depot with realistic stock, for taking screenshots with `stet eval src/main.stet`.
import random
import ../share/parts { Part, PerPart }
import ./account { joined }
import ./deliveries { DeliveryDetails }
import ./depot { Depot }
import ./fixtures { with_faults }
import ./models { ModelDetails }
import ./people { invited }

fn sample_model(name: Str, screen: Str, keyboard: Str, battery: Str, storage: Str) -> ModelDetails {
  ModelDetails { name, types: PerPart { screen, keyboard, battery, storage } }
}

pub fn sample_depot(count: Int = 48) -> Depot {
  (elena, _) = invited("elena", :engineer)
  ids = [
    sample_model(
      "Magallanes MG4",
      "10.1 in LVDS",
      "Classmate ES",
      "3-cell 2200 mAh",
      "2.5 in SATA",
    ),
    sample_model("Magallanes MG6", "10.1 in LVDS", "Classmate ES", "6-cell 4400 mAh", "mSATA"),
    sample_model("Positivo BGH 11", "11.6 in eDP", "Positivo ES", "2-cell 5000 mAh", "mSATA"),
    sample_model("Sirio 2021", "11.6 in eDP", "Sirio ES", "2-cell 5000 mAh", "M.2 2242"),
  ].map(details => elena.send(Server.models.add(details)))

  depot = Depot { elena, ana: joined("ana"), bruno: joined("bruno"), xo: ids[0], mg: ids[1] }
  crates = ["Salto-04", "Rivera-11", "Durazno-02", "Rocha-07"]
  var dice = random.new(7)
  for number in 0..count {
    found = with_faults(
      Part.all.filter(_ => dice.below(10) < 4),
      is_wiped: dice.below(10) < 5,
      is_beyond_repair: dice.below(12) == 0,
    )
    _ = depot.add(
      "UY{40_000 + number * 137}",
      found,
      model_id: ids[dice.below(4)],
      crate: crates[number * 4 / count],
    )
  }

  bought: List<DeliveryDetails> = [
    DeliveryDetails { part: :screen, part_type: "11.6 in eDP", count: 6, crate: "Estante-1" },
    DeliveryDetails {
      part: :battery,
      part_type: "2-cell 5000 mAh",
      count: 40,
      crate: "Estante-2",
      note: "Order 2027/014",
    },
  ]
  for details in bought { _ = depot.ana.send(Server.deliveries.record(details)) }
  depot
}
