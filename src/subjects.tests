import test_tabs { css }
import server/scenarios { anonymous, kill, start }
import ./account { joined }
import ./main { play }

test "a new board has subjects, and a restart doesn't add them again" with scenarios, test_tabs {
  play(() => {
    ann = joined("ann")
    kill()
    start([])
    names = ann.open_tab("/subjects").texts(css(".subject h2"))
    expect names.size == 6 and names[0] == "Focusing" and names[1] == "Engraving glass"
    expect anonymous().send(Server.subjects.list()) fails e and e.kind is :signed_out
  })
}
