import test_tabs { css, open_tab }
import ../input/sources { Sources }
import ../navigation
import ../screen { listed, open_details, open_name, open_saved, queue, removal_list }

with test_tabs

test "a file in the game shows the chain that holds it, and can't be decided on" {
  tab = open_tab("/")
  open_details(tab, "art/harbor/docks.mesh")
  expect listed(tab, "It stays because of this chain")
    == ["game/boot.scene", "levels/harbor/harbor.scene", "art/harbor/docks.mesh"]
  expect listed(tab, "Used by") == ["levels/harbor/harbor.scene"]
  expect listed(tab, "Uses") == ["art/harbor/docks.png"]
  expect not tab.is_visible("Keep this file")
}

test "a match is marked doubtful even while it's in the game" {
  tab = open_tab("/")
  open_details(tab, "portraits/wren_happy.png")
  expect tab.texts(css("dialog .row .badge")) == ["Doubtful"]
  expect tab.texts(css(".chain li:last-child .badge")) == ["Doubtful"]
  expect tab.is_visible(`It matches portraits/{speaker}_{mood} in dialogue.lua:118`)
}

test "a shared file on the map names the clusters that hold it" {
  tab = open_tab("/")
  tab.click(css(".file.is-shared"))
  expect listed(tab, "Held by")
    == ["levels/sunken_abbey/abbey.scene", "levels/frost_pass/frost_pass.scene"]
}

test "keeping one file takes it and what it uses out of its cluster" {
  tab = open_tab("/")
  open_details(tab, "art/frost/glacier.mesh")
  tab.click("Go to its cluster")
  tab.click("art/frost/glacier.mesh")
  tab.click("Keep this file")
  tab.click("Close")
  expect queue(tab)[4] == "frost_pass.scene 101 MB" and open_name(tab) == "frost_pass.scene"
  expect tab.texts(css("td:last-child")) == ["58 MB", "33 MB", "6 MB", "2 MB", "2 MB"]

  open_details(tab, "art/frost/glacier.png")
  tab.click("Stop keeping glacier.mesh")
  tab.click("Go to its cluster")
  expect queue(tab)[1] == "frost_pass.scene 301 MB"
}

test "a file's exact size can be found with the keyboard" {
  tab = open_tab("/")
  tab.press_in("art/abbey/nave.png", "enter")
  expect tab.has_text(css("dialog"), "118,000,000 bytes")
}

test "each tooltip is on a button, or else the details of its row's file say the same" {
  tab = open_tab("/")
  tab.press("s")
  screen = each(navigation.Screen.all)
  tab.click(screen.title)
  expect tab.count(css("[data-tip]:not(button, td *)")) == 0

  tip = "tbody tr:first-child [data-tip]:not(button)"
  expect tab.count(css(tip)) == if screen is :queue | :files { 1 } else { 0 }
  if screen is :queue | :files {
    said = tab.attribute(css(tip), "data-tip") else panic("it was found by its tooltip")
    tab.press_in(css("tbody tr:first-child .file-link"), "enter")
    expect tab.has_text(css("dialog"), said)
  }
}

test "each long list in a file's details starts with twelve, and grows by itself" {
  scenes = List.filled_by(50, at => "s{at + 1}.scene")
  tab = open_saved(Sources {
    files: "boot.scene 1\nrock.png 900\n{scenes.map(scene => "{scene} 2").join("\n")}",
    references: scenes.map(scene => "{scene} -> rock.png").join("\n"),
    shipped: "boot.scene",
  })

  open_details(tab, "rock.png")
  expect tab.is_visible(
    "50 clusters hold this file. It joins the queue when just one of them is left."
  )
  for shown in [12, 48] {
    expect listed(tab, "Used by").size == shown and listed(tab, "Held by").size == 12
    tab.click(css("[aria-label='Used by'] button", text: "Show more of the 50"))
  }

  expect listed(tab, "Used by").size == 50 and listed(tab, "Held by").size == 12
}

test "a keep and a deletion can each be taken back from the details of a file that they cover" {
  tab = open_saved(Sources {
    files: "boot.scene 1\nold.scene 100\nrock.png 50",
    references: "old.scene -> rock.png",
    shipped: "boot.scene",
  })

  tab.click("Keep cluster")
  expect tab.is_visible("Kept old.scene, and all that it uses.")
  expect tab.is_visible("Every file is in the game or kept, so there's nothing to remove.")
  open_details(tab, "rock.png")
  tab.click("Stop keeping old.scene")
  expect tab.is_visible("Stopped keeping old.scene.")

  tab.click("Go to its cluster")
  tab.click("Delete cluster")
  open_details(tab, "rock.png")
  tab.click("Take off the removal list")
  expect tab.is_visible("Took 1 file off the removal list.")
  tab.click("Go to its cluster")
  expect queue(tab) == ["rock.png 50 B"] and tab.texts(css(".entry .badge")) == ["Newly orphaned"]
  expect removal_list(tab) == ["old.scene"]
}
