// Which readings count, once volunteers have been sent to more than one grave.
import test_tabs { css, role }
import server/scenarios
import ./account { joined, signed_in }
import ./answers { answer }
import ./desk { grave_to_visit }
import ./main { play }
import ./visits { read_stone, volunteer }

test "a surname at one grave and a year at another don't make a match" with scenarios, test_tabs {
  play(() => {
    (number, editor) = (grave_to_visit(joined("ann")), signed_in("admin"))
    read_stone(volunteer("bo"), number, "NOWAK", died: "????")
    tab = editor.open_tab("/desk/{number}")
    tab.click(role(:tab, "Ask for another visit"))
    tab.type("Section, row and grave", "Section 9")
    tab.click(role(:radio, "A different grave"))
    tab.click(role(:button, "Ask for another visit"))
    read_stone(volunteer("cy"), number, "?????", died: "1912")

    tab.reload()
    expect tab.texts(css("#verdict h2")) == ["The reading could be this name"]
    expect tab.texts(css("figcaption")) == ["From 1 reading"]
    expect answer(editor, number, :confirmed) fails e and "{e}".contains("don't support")
  })
}
