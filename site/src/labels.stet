// Small pieces that name a part or a laptop in the same way on every screen.
import icons { Icon }
import ../../share/parts { Part }

pub view PartIcon(part: Part) {
  match part {
    :screen => <Icon name={icons.monitor}/>
    :keyboard => <Icon name={icons.keyboard}/>
    :battery => <Icon name={icons.battery_medium}/>
    :storage => <Icon name={icons.hard_drive}/>
  }
}

pub view PartName(part: Part) {
  <span class="part-name"><PartIcon part={part}/>{part.label}</span>
}

pub view LaptopLink(id: Int, serial: Str) { <a class="serial" href="/laptops/{id}">{serial}</a> }
