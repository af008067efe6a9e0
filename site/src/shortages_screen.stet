// The parts that the depot is short of, and the laptops that are waiting for them.
import ../../share/places { Tag }
import ../../src/shortages { Shortage }
import ./labels { LaptopLink, PartIcon }
import ./layout { Shell }

view ShortagesScreen() at "/shortages" in Shell {
  live all = await Server.shortages.list()

  <title>"Shortages"</title>
  <header>
    <hgroup>
      <h1>"Shortages"</h1>
      <p>
        "What's still needed once every proposed repair has its parts. A laptop may be short of several."
      </p>
    </hgroup>
  </header>
  if @all.is_empty() { <p class="empty">"No laptop is waiting for parts."</p> }
  <div class="shortages">
    for shortage in @all key "{shortage.part.name} {shortage.part_type}" {
      <ShortageCard shortage={shortage}/>
    }
  </div>
}

view ShortageCard(shortage: Shortage) {
  <article class="card stack">
    <div class="row">
      <PartIcon part={shortage.part}/>
      <h2>"{shortage.part.label}, {shortage.part_type}"</h2>
      <span class="badge danger end">"{shortage.short} short"</span>
    </div>
    if shortage.spare > 0 {
      <p class="spare">"{shortage.waiting.size} needed, {shortage.spare} spare"</p>
    }
    <div class="waiting"><p>"Needed by"</p><Serials laptops={shortage.waiting}/></div>
    if not shortage.to_wipe.is_empty() {
      <div class="to-wipe">
        <p class="warning">"This storage would fit, once it's wiped:"</p>
        <Serials laptops={shortage.to_wipe}/>
      </div>
    }
    <a
      class="button record"
      href="/loose-parts?part={shortage.part.name}&part_type={shortage.part_type}&count={shortage.short}"
      aria-label="Record a delivery of {shortage.part.name}, {shortage.part_type}"
    >
      "Record a delivery"
    </a>
  </article>
}

view Serials(laptops: [Tag]) {
  <div class="row serials">
    for laptop in laptops { <LaptopLink id={laptop.id} serial={laptop.serial}/> }
  </div>
}
