// Where the panels stand, in windows of many sizes.
import test_tabs { BrowserTab, css }
import ../desert/staging { forager_44, hopeless_spot }
import ../looking { Visit, put_back, too_hot }

with test_tabs

fn expect_panels_to_fit(tab: BrowserTab) {
  for (width, height) in [
    (320, 568), (360, 700), (568, 320), (640, 360), (844, 390), (740, 416), (896, 480), (960, 512),
    (1280, 800),
  ] {
    tab.resize(width, height)
    for panel in [css("aside"), css(".key")] { expect not tab.overflows_horizontally(panel) }
    boxes = [css(".readout"), css("aside"), css(".key"), css("footer p"), css(".buttons")].map(
      panel => tab.bounding_box(panel)
    )
    for k, box in boxes {
      expect box.x >= 0.0 and box.x + box.width <= F64(width)
      expect box.y >= 0.0 and box.y + box.height <= F64(height)
      for other in boxes[..k] {
        is_beside = box.x >= other.x + other.width or other.x >= box.x + box.width
        is_over_or_under = box.y >= other.y + other.height or other.y >= box.y + box.height
        expect is_beside or is_over_or_under
      }
    }
  }
}

test "in a window of any usual size, each panel fits and none covers another" {
  set_time_limit(180s)
  expect_panels_to_fit(Visit().tab)
}

test "the panels still fit with a carried ant's card, the call for shade and a finger's buttons" {
  set_time_limit(360s)
  var visit = Visit(has_touch_screen: each(true, false))
  visit.carry_in_both(forager_44, hopeless_spot)
  expect visit.outlook() == "Likely to faint without shade" and visit.tab.is_visible(put_back)
  expect_panels_to_fit(visit.tab)

  visit.skip_in_both_until(world => world.tally.lost == 1)
  visit.tab.click("1 ant needs shade!")
  visit.tab.press("3")
  expect visit.outlook().starts_with("Lost in") and visit.tab.is_visible(too_hot)
  expect_panels_to_fit(visit.tab)
}

test "on a narrow phone, the card doesn't cover the tally" {
  set_time_limit(180s)
  tab = Visit(width: 320, height: 568).tab
  tally = tab.bounding_box(css(".readout p", text: "9 morsels brought home"))
  expect tally.x + tally.width <= tab.bounding_box(css("aside")).x
}
