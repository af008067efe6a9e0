// What can be done to a laptop from its screen, or from the list.
import calls
import icons { Icon }
import router
import widgets/dialog
import ../../src/dispatch
import ../../src/laptops { LaptopRecord }

pub view WipeButton(record: LaptopRecord) {
  live decision = calls.deciding_on(record)

  fn mark_wiped() {
    question = "Has the storage in {record.details.serial} been wiped?"
    if await dialog.confirm(
      question,
      detail: "It may then go to another child.",
      accept: "It's wiped",
    ) {
      await Server.laptops.mark_wiped(@decision.seen)
    }
  }

  <button on.click={await mark_wiped()}><Icon name={icons.eraser}/>"Mark as wiped"</button>
}

pub view RemoveButton(record: LaptopRecord) {
  live decision = calls.deciding_on(record)

  fn remove() {
    question = "Remove {record.details.serial}?"
    if await dialog.confirm(
      question,
      detail: "Its record can't be brought back.",
      accept: "Remove it",
      is_destructive: true,
    ) {
      await Server.laptops.remove(@decision.seen)
      router.push("/laptops")
    }
  }

  <button class="ghost" on.click={await remove()}><Icon name={icons.trash}/>"Remove"</button>
}

pub view SendBackButton(ids: List<Int>, on.sent) {
  fn send_back() {
    chosen = copy ids
    question = "Send {chosen.size.with_noun("laptop", "laptops")} back to school?"
    if await dialog.confirm(question, detail: "This can't be undone.", accept: "Send") {
      await Server.dispatch.send_back(chosen)
      await on.sent()
    }
  }

  <button class="primary" on.click={await send_back()}>
    <Icon name={icons.school}/>"Send back"
  </button>
}
