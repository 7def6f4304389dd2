import test_tabs { css }
import server/scenarios { wait }
import ./account { joined, signed_in }
import ./fixtures/harbor { Harbor, published_harbor }
import ./main { play }

with scenarios

test "a setter sees where her seekers are, and who is waiting for her" with test_tabs {
  play(() => {
    Harbor { trail, tablet, .. } = published_harbor(joined("ann"))
    _ = published_harbor(trail.setter).trail.seeker("ed")
    for i, name in ["bo", "cy", "di"] {
      seeker = trail.seeker(name, i + 1)
      expect seeker.send(Server.seekers.list(trail.id)) fails e and e.kind is :not_found
      expect seeker.send(Server.seekers.count_going_back(trail.id)) fails e and e.kind is :not_found
      wait(10m)
    }

    trail.lose(tablet)
    tab = trail.setter.open_tab("/set/{trail.id}")
    tab.click("Seekers")
    expect tab.texts(css("tbody tr")) == [
      "di 3 The Beacon Finished 10 minutes ago",
      "cy 2 Sailors' Chapel The Beacon Awaiting repair 20 minutes ago",
      "bo 1 Old Quay Sailors' Chapel Walking 30 minutes ago",
    ]

    _ = trail.try_number(signed_in("bo"), "412377")
    tab.reload()
    expect tab.texts(css("tbody tr"))[0] == "bo 2 Sailors' Chapel The Beacon Awaiting repair now"
  })
}
