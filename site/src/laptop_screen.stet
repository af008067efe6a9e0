// One laptop: where it stands, and what has become of each part.
import icons { Icon }
import ../../share/parts { Part, PerPart }
import ../../src/inventory { PartLine }
import ../../src/tickets
import ./drawing { Drawing }
import ./history { DeedRow, History }
import ./labels { CrateLink, LaptopLink, PartIcon, StatusBadge }
import ./laptop_buttons { RemoveButton, SendBackButton, WipeButton }
import ./layout { Shell }
import ./take_out_form { TakeOutForm }
import ./ticket { TicketCard }

view LaptopScreen(id: Int) at "/laptops/{id}" in Shell {
  live sheet = await Server.inventory.sheet(id)
  live repair = await Server.tickets.for_laptop(id)
  live deeds = await Server.inventory.history(id)
  live details = @sheet.record.details
  var taking_out: Part? = none

  <title>{@details.serial}</title>
  <header>
    <hgroup>
      <h1 class="serial">{@details.serial}</h1>
      <p>"{@sheet.model} · crate {@details.crate}"</p>
    </hgroup>
    <div class="row">
      if @sheet.parts.storage.state is :unwiped { <WipeButton record={@sheet.record}/> }
      if @sheet.status is :ready { <SendBackButton ids={[id]}/> }
      if @sheet.status is not :sent_back {
        if @repair?.finished_at is not none {
          <a class="button" href="/laptops/{id}/hold-back"><Icon name={icons.hand}/>"Hold back"</a>
        }
        <a class="button ghost" href="/laptops/{id}/edit"><Icon name={icons.pencil}/>"Edit"</a>
      }
      if @sheet.may_remove { <RemoveButton record={@sheet.record}/> }
    </div>
  </header>
  <div class="stack">
    <p class="row standing">
      <StatusBadge status={@sheet.status}/><span>{@sheet.status.meaning}</span>
      if @sheet.status is :proposed {
        <a href="/?search={@details.serial}">"Claim it on the bench list"</a>
      }
      if @sheet.status is :waiting { <a href="/shortages">"See the shortages"</a> }
    </p>
    if not @details.note.is_blank() { <p class="alert note">{@details.note}</p> }
  </div>
  if @repair is some(repair) and repair.finished_at is none { <TicketCard ticket={repair}/> }
  <section>
    <h2>"Parts"</h2>
    <div class="columns">
      <div class="portrait">
        <Drawing
          states={PerPart.by(part => @sheet.parts.get(part).state)}
          is_beyond_repair={@details.condition.is_beyond_repair}
          width={180}
        />
        if @details.condition.is_beyond_repair { <strong class="danger">"Beyond repair"</strong> }
      </div>
      <ul class="list wide parts">
        for part in Part.all {
          <PartRow
            part={part}
            line={@sheet.parts.get(part)}
            is_for_parts={@sheet.status is :for_parts}
            on.take_out={@taking_out = part}
          />
        }
      </ul>
    </div>
    // It stays open if a colleague gets there first, so that the refusal can say so.
    if @taking_out is some(part) {
      <TakeOutForm id={id} serial={@details.serial} part={part} on.close={@taking_out = none}/>
    }
  </section>
  <History>
    for deed in @deeds {
      <DeedRow who={deed.who} words={deed.event.words()} at={deed.at}>
        if deed.loose is some(loose) { " " <CrateLink loose={loose}/> }
      </DeedRow>
    }
  </History>
}

view PartRow(part: Part, line: PartLine, is_for_parts: Bool, on.take_out) {
  <li>
    <PartIcon part={part}/>
    <div>{part.label} <small>{line.part_type}</small></div>
    <span class="state {line.state.name}">
      {line.state.label}
      match line.other {
        some(:laptop(other)) => {
          match line.state {
            :promised | :given => " to "
            :replaced => " from "
            else => ", with one promised from "
          }
          <LaptopLink id={other.id} serial={other.serial}/>
        }
        some(:loose(loose)) => {
          if line.state is :replaced {
            " with a loose one from "
          } else {
            ", with a loose one promised from "
          }
          <CrateLink loose={loose}/>
        }
        none => {}
      }
    </span>
    if is_for_parts and line.state is :working {
      <button class="small" aria-label="Take out the {part.name}" on.click={on.take_out()}>
        "Take out"
      </button>
    }
  </li>
}
