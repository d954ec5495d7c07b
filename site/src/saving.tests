import test_tabs { css, open_tab, wait }

with test_tabs

test "a run of typing in one field is undone at once, and can be redone" {
  tab = open_tab("/")
  tab.type("Seacliff people, 0–14", "3")
  tab.type("Seacliff people, 0–14", "30000")
  tab.type("Region A", "Bay")
  tab.click("Undo")
  expect tab.value("Seacliff people, 0–14") == "30000"
  tab.press_in("Seacliff people, 0–14", "ctrl+z")
  expect tab.value("Seacliff people, 0–14") == "24,000" and tab.is_disabled("Undo")
  tab.press("ctrl+shift+z")
  tab.type("Seacliff people, 0–14", "5")
  expect tab.is_disabled("Redo")
  tab.press("ctrl+z")
  expect tab.value("Seacliff people, 0–14") == "30000"
}

test "her own figures are only replaced once she agrees, and Undo brings them back" {
  tab = open_tab("/")
  tab.type("Region A", "Bay")
  tab.click("Just older")
  tab.click("Cancel")
  expect tab.value("Region A") == "Bay"
  tab.click("Start blank")
  tab.click("Replace")
  expect tab.value("Region A") == ""
  tab.click("Undo")
  tab.reload()
  expect tab.value("Region A") == "Bay"
}

test "a step that's redone outlasts a reload" {
  tab = open_tab("/")
  tab.type("Region A", "Bay")
  tab.click("Undo")
  tab.click("Redo")
  tab.reload()
  expect tab.value("Region A") == "Bay"
}

test "a half-filled sheet outlasts a reload" {
  tab = open_tab("/")
  tab.type("Reference population", "Your own reference")
  tab.type("Reference, 80+", "1o")
  tab.reload()
  expect tab.value("Reference, 80+") == "1o"
}

test "a sheet that was saved before there were extracts still opens" {
  tab = open_tab("/")
  row = `{"label":"0+","first_people":"10","first_admissions":"1","second_people":"20","second_admissions":"1","weight":""}`
  tab.store(
    :local,
    "sheet",
    `{"first_name":"Bay","second_name":"Hill","rows":[` + row + `],"reference":"pooled"}`,
  )
  tab.reload()
  expect tab.texts(css(".region h3, .parts h3")) == ["Bay", "Hill", "The gap of 50.0"]
  expect tab.value("Reference population") == "pooled"
}

test "two tabs keep each other's work" {
  (first, second) = (open_tab("/"), open_tab("/"))
  first.type("Region A", "Bay")
  wait(1s)
  second.type("Region B", "Hill")
  wait(1s)
  expect first.texts(css(".region h3")) == ["Bay", "Hill"] and first.is_disabled("Undo")
}

test "before she replaces her figures, she's told of each way to lose the Undo" {
  (tab, other) = (open_tab("/"), open_tab("/"))
  tab.type("Region A", "Bay")
  tab.click("Just older")
  warning = tab.texts(css("dialog")).join(" ")
  tab.click("Replace")
  wait(1s)
  expect other.value("Region A") == "Seacliff" and warning.contains("in every tab")

  is_reloaded = each(true, false)
  if is_reloaded { tab.reload() } else { other.type("Reference population", "WHO World Standard") }
  wait(1s)
  expect tab.is_disabled("Undo")
  expect warning.contains(if is_reloaded { "reload" } else { "another tab" })
}

test "the page works when what's saved is damaged, and when it can't save" {
  tab = open_tab("/")
  tab.store(:local, "sheet", `{"rows":[]}`)
  tab.reload()
  tab.set_storage_full(true)
  tab.type("Region A", "Bay")
  expect tab.texts(css(".region h3")) == ["Bay", "Millbrook"]
}
