import test_tabs { css, open_tab }
import ../helpers/page { drawn_at, open_with, problems, select_part, summary }
import ../helpers/screens { outline }

with test_tabs

test "the example is compared as a new screen, with the answers that README.md shows" {
  tab = open_tab("/")
  tab.click("Add a screen")
  tab.click("Fill in an example")
  tab.click("Compare")
  expect tab.texts(css(".screen-name")) == ["Wallet", "Sign in", "Music player", "Contact"]
  expect tab.texts(css(".finding strong")) == ["Call is on the wrong side of Contact"]
  expect tab.texts(css(".finding :is(.cause, .remedy)")) == ["Alignment", "Align to the right."]
  tab.click("Fix 1")
  expect summary(tab) == "All settled: 1 fixed, 0 accepted"
  tab.click("Export corrections")
  tab.click("Download CSV")
  expect tab.downloads()[0].text().lines()[1..] == [
    `Contact,Call,Fixed,Alignment,Call is on the wrong side of Contact,Move 192 px right,"x 16, y 136, 96 × 44","x 208, y 136, 96 × 44",`,
  ]
}

test "the dialog says which boxes are compared, translated text included" {
  tab = open_tab("/")
  tab.click("Add a screen")
  expect tab.has_text(css("dialog"), "parent are compared. So is translated text that's labeled")
}

test "a half-filled form can't be compared, and isn't lost to Escape" {
  tab = open_tab("/")
  tab.click("Add a screen")
  tab.type("Left-to-right layout", outline("Home 100x100 / > Logo 40x20"))
  expect tab.texts(css(".reading"))
    == ["Line 2: Put a position before the size, such as 16,24.", "Nothing here yet."]
  expect tab.is_disabled("Compare")
  tab.press_in("Cancel", "escape")
  tab.click("Keep editing")
  expect tab.value("Left-to-right layout") == outline("Home 100x100 / > Logo 40x20")
  tab.click("Cancel")
  tab.click("Discard")
  expect tab.count(css("dialog")) == 0 and tab.is_disabled("Undo")
}

test "files are dropped in either format, and a picture is refused" {
  tab = open_tab("/")
  logo = `{"name":"Logo","x":55,"y":5,"width":40,"height":20}`
  tab.add_file("en.txt", "text/plain", outline("\u{feff}Home 100x100 / > Logo 5,5 40x20").bytes)
  tab.add_file(
    "ar.json",
    "application/json",
    (`{"name":"Home","width":100,"height":100,"children":[` + logo + "]}").bytes,
  )
  tab.add_file("ar.png", "image/png", [0x89, 0x50, 0xff])
  tab.click("Add a screen")
  tab.drop_files(css(".editor:first-child"), ["en.txt"])
  tab.drop_files(css(".editor:last-child"), ["ar.png"])
  expect tab.texts(css(".reading"))
    == ["Home: 2 boxes", "ar.png isn't text. Open an outline or a JSON file."]
  tab.drop_files(css(".editor:last-child"), ["ar.json"])
  tab.click("Compare")
  expect summary(tab) == "A true mirror: Every part is where it should be."
  expect drawn_at(tab, "#arabic .shape", "Logo") == "55,5 40x20"
}

test "JSON with two screens is refused" {
  nodes = ["A", "B"].map(name => {
    bounds = `"absoluteBoundingBox": {"x": 0, "y": 0, "width": 360, "height": 100}`
    "\"{name}\": \{\"document\": \{\"name\": \"{name}\", {bounds}}}"
  })

  tab = open_tab("/")
  tab.click("Add a screen")
  tab.click("Fill in an example")
  tab.type("Arabic layout", "\{\"nodes\": \{{nodes.join(", ")}}}")
  expect tab.texts(css(".reading"))[1] == "Export one screen at a time."
  expect tab.is_disabled("Compare")
}

test "edited layouts are checked afresh, and keep what was accepted" {
  tab = open_tab("/")
  tab.click("Fix 1")
  tab.click("Accept 4")
  tab.click("Edit layouts")
  tab.click("Compare")
  expect summary(tab) == "3 differences to settle: 1 fixed, 1 accepted"
  tab.click("Edit layouts")
  corrected = tab.value("Arabic layout").replace("204,568", "22,568")
  tab.add_file("ar.txt", "text/plain", corrected.bytes)
  tab.drop_files(css(".editor:last-child"), ["ar.txt"])
  tab.click("Compare")
  expect summary(tab) == "4 differences to settle: 0 fixed, 1 accepted"
  tab.click("Ignore 2 px")
  expect summary(tab) == "3 differences to settle: 0 fixed, 1 accepted"
}

fn with_phone_at(x: Int) -> Text {
  "S 360x99 / > Phone {x},8 200x40 / >> Code 0,0 40x40 / >> Number 50,0 100x40"
}

test "a mark that was made on the page outlasts loading the files again" {
  tab = open_with(with_phone_at(16), with_phone_at(144))
  expect problems(tab) == ["Phone still runs left to right"]
  tab.click("Keep direction 1")
  tab.click("Edit layouts")
  tab.drop_files(css(".editor:first-child"), ["en.txt"])
  tab.click("Compare")
  tab.press("escape")
  expect tab.count(css("dialog")) == 0 and problems(tab) == []
}

test "deleting keep in the editor takes a mark off, once that's confirmed" {
  tab = open_with(with_phone_at(16), with_phone_at(144))
  tab.click("Keep direction 1")
  tab.click("Edit layouts")
  tab.type("Left-to-right layout", tab.value("Left-to-right layout").replace(" keep", ""))
  tab.click("Compare")
  expect tab.is_visible("Unmark Phone?")
  tab.click("Unmark")
  expect problems(tab) == ["Phone still runs left to right"]
}

test "the selected part may be edited away" {
  tab = open_tab("/")
  select_part(tab, "Caption")
  tab.click("Edit layouts")
  tab.type("Left-to-right layout", "Blank 90x90")
  tab.type("Arabic layout", "Blank 99x90")
  tab.click("Compare")
  expect tab.texts(css(".finding strong")) == ["Blank is a different size"]
  expect tab.is_visible("What shouldn't flip?")
}

test "every screen can be removed, and Undo brings one back" {
  tab = open_tab("/")
  for _ in 0..3 {
    tab.click("Remove this screen")
    tab.click("Remove")
  }

  expect tab.is_visible("No screens to check")
  tab.click("Undo")
  expect tab.texts(css(".screen-name")) == ["Music player"]
}
