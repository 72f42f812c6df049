// What needs a real layout. These tests run in Chromium.
import test_tabs { BrowserTab, css }
import server/scenarios
import ../share/lettering { NameLine, Surname }
import ../share/request { Plot }
import ./account { joined, signed_in }
import ./answers { answer }
import ./desk { send_to_plot }
import ./inquiries { asking_for }
import ./main { play }
import ./visits { read_stone, volunteer }

const phone_width = 390

fn expect_to_fit(tab: BrowserTab) {
  tab.resize(phone_width, 800)
  expect not tab.overflows_horizontally(css("html"))
}

test "on a phone, only the table of readings scrolls sideways" with scenarios, test_tabs {
  set_time_limit(2m)
  (start, plot) = each(
    ("WIŚNIEWSKA-KOWALSK", Text("Grave 7")),
    ("SZCZEPANOWSK", Text("Grave 7")),
    ("KOWALSK", "kwatera4".repeat(10)),
  )

  play(() => {
    (ann, bo, editor) = (joined("ann"), volunteer("bo"), signed_in("admin"))
    number = ann.send(Server.inquiries.ask(asking_for(Surname("{start}A"), 1912)))
    send_to_plot(editor, number, Plot(plot), :same_stone)
    read_stone(bo, number, NameLine("{start}A"))
    read_stone(volunteer("cy"), number, NameLine("{start}I"))
    for tab in [bo.open_tab("/graves/{number}"), editor.open_tab("/desk/{number}")] {
      expect_to_fit(tab)
      tab.scroll_by(css(".scroller"), 1000.0, 0.0)
      disagreement = tab.bounding_box(css(".grid .disputed"))
      expect disagreement.x >= 0.0 and disagreement.x + disagreement.width <= F64(phone_width)
    }

    answer(editor, number, :possible)
    expect_to_fit(ann.open_tab("/inquiries/{number}"))
  })
}
