// Every notice fits in the window.
import test_tabs { BrowserTab, css, wait }
import ./sharing { Copier }
import ./visitor { arrive, is_in_view, shown }

type Refusal {}

Refusal is Copier {
  fn write(self, _link: Str) -> Copier.write { :refused }
}

with test_tabs, Copier = Refusal {}

const forty_rods =
  "/?tool=3r3r3r3r3r3u3l3l3l3l3l3l3l3l3l3l3f3r3r3r3r3r3r3r3r3r3r3u3l3l3l3l3l3l3l3l3l3l3f3r3"

test "a link that can't be copied is all in view, and so is the × that closes its notice" {
  set_time_limit(120s)
  tab = arrive(each("/", forty_rods))
  for (width, height) in [(320, 568), (360, 740), (1400, 900)] {
    tab.resize(width, height)
    tab.click("Copy a link to this throw")
    wait(1s)
    expect shown(tab, ".toast span").ends_with("&tilt=10&bearing=90&rpm=70")
    expect is_in_view(tab, ".toast span", width, height)
    expect is_in_view(tab, ".toast button", width, height)
    expect not tab.overflows_horizontally(css(".toast, .toast span"))
    tab.click("Dismiss")
    wait(1s)
    expect tab.count(css(".toast")) == 0
  }
}
