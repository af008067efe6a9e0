import test_tabs
import server/scenarios { anonymous }
import ./account { joined }
import ./main { play }

with scenarios

test "a new depot has no models, and a visitor can't ask for them" with test_tabs {
  play(() => {
    expect joined("ana").open_tab("/").is_visible("No models are listed yet.")
    expect anonymous().send(Server.models.list()) fails e and e.kind is :signed_out
  })
}
