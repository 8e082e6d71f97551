import server/scenarios { TestClient, wait }
import ../share/grid { labels }
import ./account { joined }
import ./helpers { send_report, squares, town_painter }
import ./main { play }

with scenarios

// Three people have reported D3 of the train, and some squares of their own. Returns the painter.
pub fn with_train_reports() -> TestClient {
  painter = town_painter()
  send_report(joined("ann"), "train", "D3 E3", :peeling, note: "Under the windows")
  wait(1m)
  send_report(joined("bo"), "train", "D3 A1", :fading)
  wait(1m)
  send_report(joined("cy"), "train", "D3", :peeling)
  wait(1m)
  painter
}

test "overlapping reports are stacked, on their own wall only" {
  play(() => {
    painter = with_train_reports()
    send_report(joined("di"), "fox", "D3", :graffiti)
    review = painter.send(Server.review.wall("train"))
    expect review.stacks.map(it => "{it.square.label()} {it.damages.size}")
      == ["A1 1", "D3 3", "E3 1"]
    expect review.patches.map(it => "{labels(it.squares)}: {it.report_count}")
      == ["A1: 1", "D3, E3: 3"]
    expect review.reports.map(it => it.sender) == ["ann", "bo", "cy"]
  })
}
