import test_tabs { css, role }
import ./fixture { in_march, open_march }

with test_tabs

// Each table gets a wide number and a narrow one.
fn uneven_rows() -> Text {
  var rows = ""
  for (case, month, aside) in [("B", "1990-01", "Info"), ("C", "2026-03", "Legal")] {
    for i, status in ["Intake", aside, "Intake", aside] {
      rows.add("{case},{status},{month}-{20 + i} 12:00\n")
    }
  }

  for case in 0..1000 { rows.add(in_march("{case}", [("Intake", 31)])) }
  rows
}

test "in every table, at any width, the bars have one starting line and one scale" {
  set_time_limit(120s)
  tab = open_march(uneven_rows())
  for width in [1280, 800, 390] {
    tab.resize(width, 800)
    for name in ["Detours", "Repeated handoffs", "Paths"] {
      tab.click(role(:tab, name))
      tracks = tab.bounding_boxes(css(".track")).map(box => (box.x, box.width))
      expect tracks.size > 1 and tracks == List.filled(tracks.size, tracks[0])
      expect not tab.overflows_horizontally(css("html"))
    }
  }
}
