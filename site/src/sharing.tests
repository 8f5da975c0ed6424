import test_tabs { wait }
import ./visitor { arrive, click_each, handle_link, interval, shown, type_spot }

with test_tabs

test "a copied link opens the same tool" {
  tab = arrive()
  click_each(tab, ["Build your own", "Start over", "Up", "200 g", "Copy a link to this tool"])
  expect tab.copied() is some(link) and link.ends_with("/?tool=u3d")
  tab.visit("/?tool=u3d")
  tab.click("Build your own")
  expect shown(tab, ".mass") == "215 g in all"
}

test "the link has the spot that's picked, and copying it leaves the flight and the address alone" {
  tab = arrive()
  wait(interval)
  type_spot(tab, 170, 270)
  tab.click("Copy a link to this throw")
  expect tab.copied() is some(link)
    and link.ends_with("{handle_link}ddd&tilt=170&bearing=270&rpm=70")
  expect tab.is_visible("Copied a link to this throw.") and tab.address() == "/"
  expect shown(tab, ".counter strong, .momentum") == "1 | 22.98 g·m²/s"
}
