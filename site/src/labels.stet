// Small pieces that name a part or a laptop in the same way on every screen.
import icons { Icon }
import ../../share/parts { Part }
import ../../share/places { LooseTag, Move, Tag }
import ../../share/status { Status }
import ./drawing { Drawing }

pub view PartIcon(part: Part) {
  match part {
    :screen => <Icon name={icons.monitor}/>
    :keyboard => <Icon name={icons.keyboard}/>
    :battery => <Icon name={icons.battery_medium}/>
    :storage => <Icon name={icons.hard_drive}/>
  }
}

pub view PartName(part: Part) {
  <span class="part-name"><PartIcon part={part}/>{part.label}</span>
}

pub view LaptopLink(id: Int, serial: Str) { <a class="serial" href="/laptops/{id}">{serial}</a> }

pub view CrateLink(loose: LooseTag) {
  <a href="/loose-parts/{loose.delivery_id}">"crate {loose.crate}"</a>
}

pub view StatusBadge(status: Status) { <span class="badge {status.tone}">{status.label}</span> }

// `children` goes beside the serial number.
pub view LaptopCard(laptop: Tag, children: view()) {
  <div class="laptop">
    <Drawing
      states={laptop.condition.states()}
      is_beyond_repair={laptop.condition.is_beyond_repair}
      width={52}
    />
    <div>
      <div class="row"><LaptopLink id={laptop.id} serial={laptop.serial}/> children()</div>
      <small>"{laptop.model} · crate {laptop.crate}"</small>
    </div>
  </div>
}

pub view MoveList(moves: [Move]) {
  <ul class="moves">
    for move in moves {
      <li>
        <PartIcon part={move.part}/>
        match move.origin {
          :laptop(donor) => {
            <span class="route">
              "{move.part.label} from " <LaptopLink id={donor.id} serial={donor.serial}/>
            </span>
            <small>"crate {donor.crate} · {donor.condition.summary()}"</small>
          }
          :loose(loose) => {
            <span class="route">"Loose {move.part.name} from " <CrateLink loose={loose}/></span>
          }
        }
      </li>
    }
  </ul>
}
