import test_tabs { BrowserTab, css, open_blank_tab, open_tab, wait }
import ./neighbors { Neighbor }
import ./playing { begins_on, click_at, stored_save }

with test_tabs

test "turning the wheel retells the same deeds from another beginning" {
  tab = open_tab("/")
  for _ in 0..3 { tab.click("Begin a day earlier") }
  expect tab.texts(css(".caption")) == [
    "It all began on Thursday, when Dev blew three leaves at Agnes.",
    "On Friday, out of nowhere, Edie painted Boris with a red nose.",
    "On Saturday, quite unprovoked, Fitz set his goose on Edie.",
    "The next Monday, fuming over Dev’s leaf blower, Agnes watered Cleo’s slippers.",
    "On Tuesday, fuming over Edie’s painting, Boris blasted his trombone in Dev’s ear.",
    "On Wednesday, fuming over Agnes’s hose, Cleo served Fitz the burnt bun.",
  ]
  expect tab.texts(css(".rider .name"))
    == ["4. Agnes", "5. Boris", "6. Cleo", "1. Dev", "2. Edie", "3. Fitz"]
  tab.click("Begin a day later")
  expect begins_on(tab, "Friday")
}

fn is_turned_by(tab: BrowserTab, degrees: Int) -> Bool {
  (tab.attribute(css(".rotor"), "style") else "").contains("rotate: {degrees}deg")
}

test "the wheel brings the first deed to the top, and follows a drag once it's on the record too" {
  tab = open_tab("/")
  tab.press("right")
  expect is_turned_by(tab, -60)

  tab.press("b")
  saved = stored_save(tab)
  tab.point_at(css(".dial"), 125.0, 72.0)
  tab.pointer_down()
  tab.point_at(css(".dial"), -125.0, 72.0)
  expect begins_on(tab, "Saturday")
  tab.pointer_up()
  expect is_turned_by(tab, 60) and begins_on(tab, "Saturday")
  expect stored_save(tab) == saved
}

test "an arrow runs from the doer to the target" {
  tab = open_tab("/")

  // Dev, at the bottom, is the patient one, and his target is Agnes, at the top.
  shaft = tab.attribute(css(".arrow.reads-patience .shaft"), "d") else ""
  expect shaft.starts_with("M-18.1 93.3") and shaft.ends_with("-15.5 -79.5")
  expect tab.attribute(css(".arrow.reads-patience .head"), "transform") == "rotate(-11)"
  expect tab.count(css(".arrow[data-conduct=cruel]")) == 2
}

test "a tap on a face begins there, and a tap on the middle does nothing" {
  tab = open_tab("/")
  for (across, down) in [(125.0, 72.0), (-20.0, 20.0)] {
    click_at(tab, across, down)
    expect begins_on(tab, "Wednesday")
  }
}

test "the comic follows a drag, until the wheel is let go" {
  tab = open_tab("/")
  tab.point_at(css(".dial"), 125.0, 72.0)
  tab.pointer_down()
  tab.point_at(css(".dial"), 0.0, 145.0)
  expect begins_on(tab, "Saturday")
  tab.point_at(css(".dial"), -125.0, 72.0)
  tab.pointer_up()
  tab.point_at(css(".dial"), 0.0, -145.0)
  expect begins_on(tab, "Friday")
}

test "a touch that's interrupted leaves the wheel on a notch" {
  tab = open_blank_tab()
  tab.add_touch_screen()
  tab.visit("/")
  tab.finger_down(css(".dial"), 125.0, -72.0)
  tab.finger_move(css(".dial"), 40.0, -145.0)
  expect tab.count(css(".held")) == 1
  tab.cancel_touch()
  expect tab.count(css(".held")) == 0 and begins_on(tab, "Tuesday")
}

fn wobbly_tap(tab: BrowserTab, across: F64, down: F64) {
  tab.point_at(css(".dial"), across + 2.0, down + 2.0)
  tab.pointer_down()
  tab.point_at(css(".dial"), across - 2.0, down - 2.0)
  tab.pointer_up()
}

test "an unsteady tap on the very middle, or a tap beside the wheel, does nothing" {
  (across, down) = each((0.0, 0.0), (200.0, 200.0))
  tab = open_tab("/")
  wobbly_tap(tab, across, down)
  expect begins_on(tab, "Monday")
}

test "wherever a tap lands, it begins with the face that's there, or else changes nothing" {
  set_time_limit(120s)
  tab = open_tab("/")
  var first = 0

  // The faces lie between 100 and 190 from the middle, and the picture ends 210 across.
  for radius in [1.0, 5.0, 20.0, 45.0, 90.0, 115.0, 180.0, 205.0] {
    for seat in 0..6 {
      radians = (F64(seat) * 60.0 + 15.0) / 57.3
      wobbly_tap(tab, radius * radians.sin(), -radius * radians.cos())
      if 100.0 < radius < 190.0 { first = (first + seat) % 6 }
      expect begins_on(tab, Neighbor.all[first].day)
    }
  }
}

test "a double click begins with the face that was clicked" {
  (across, down, day) = each((125.0, 72.0, "Wednesday"), (0.0, 145.0, "Thursday"))
  tab = open_tab("/")
  tab.point_at(css(".dial"), across, down)
  tab.double_click(css(".dial"))
  expect begins_on(tab, day)
}

test "a second after a double click, a click on the same spot counts" {
  tab = open_tab("/")
  tab.point_at(css(".dial"), 125.0, 72.0)
  tab.double_click(css(".dial"))
  wait(1s)
  tab.pointer_down()
  tab.pointer_up()
  expect begins_on(tab, "Friday")
}

test "a second finger is ignored while the first is on the wheel" {
  tab = open_tab("/")
  tab.finger_down(css(".dial"), 125.0, 72.0)
  tab.finger_down(css(".dial"), -125.0, 72.0, finger: 2)
  tab.finger_up(finger: 2)
  tab.finger_up()
  expect begins_on(tab, "Wednesday")
}

// Each run of clicks moves down the face that's two seats from the top, whoever that is by then.
test "a tap counts unless it's within half a second and 20 pixels of the one before" {
  set_time_limit(120s)
  (width, pixels) = (each(340, 1280), each(0.0, 18.0, 22.0))
  tab = open_tab("/")
  tab.resize(width, 800)
  step = pixels * 420.0 / tab.bounding_box(css(".dial")).width
  var first = Neighbor.agnes
  for gap in [30ms, 450ms, 550ms] {
    wait(1s)
    for tap in 0..3 {
      click_at(tab, 125.0, 25.0 + F64(tap) * step)
      if tap == 0 or gap > 500ms or pixels > 20.0 { first = first.after(2) }
      expect begins_on(tab, first.day)
      wait(gap)
    }
  }
}

test "a slow second click is ignored too, however long it's held" {
  tab = open_tab("/")
  click_at(tab, 125.0, 72.0)
  wait(300ms)
  tab.pointer_down()
  wait(400ms)
  tab.pointer_up()
  expect begins_on(tab, "Wednesday")
}

test "a drag works straight after a tap in the same place" {
  tab = open_tab("/")
  click_at(tab, 125.0, 72.0)
  tab.pointer_down()
  tab.point_at(css(".dial"), 0.0, 145.0)
  tab.pointer_up()
  expect begins_on(tab, "Tuesday")
}

test "whatever a second finger does, the wheel does what the first one alone would make it" {
  set_time_limit(120s)
  (first_drags, second_drags) = (each(false, true), each(false, true))
  second_stays = each(false, true)
  tab = open_tab("/")
  tab.finger_down(css(".dial"), 125.0, 72.0)
  tab.finger_down(css(".dial"), -125.0, 72.0, finger: 2)
  if second_drags { tab.finger_move(css(".dial"), 0.0, -145.0, finger: 2) }
  if not second_stays { tab.finger_up(finger: 2) }
  expect begins_on(tab, "Monday")

  if first_drags { tab.finger_move(css(".dial"), 0.0, 145.0) }
  tab.finger_up()
  if second_stays { tab.finger_up(finger: 2) }
  expect begins_on(tab, if first_drags { "Saturday" } else { "Wednesday" })
  expect tab.count(css(".held")) == 0
}

test "the wheel takes a new finger, though the last was lifted behind a dialog" {
  tab = open_tab("/")
  tab.finger_down(css(".dial"), 0.0, 0.0)
  tab.press_in("How to play", "enter")
  tab.finger_up()
  tab.click("Got it")
  tab.finger_down(css(".dial"), 125.0, 72.0)
  tab.finger_up()
  expect begins_on(tab, "Wednesday")
}
