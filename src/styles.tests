import test_tabs
import server/scenarios { anonymous }
import ./account { joined }
import ./main { play }

test "a new workroom has no styles, and a visitor can't look" with scenarios, test_tabs {
  play(() => {
    expect joined("ann").open_tab("/").is_visible("No styles are listed yet.")
    expect anonymous().send(Server.styles.list()) fails e and e.kind is :signed_out
  })
}
