// A made-up project of any size, for trying the page at a studio's scale.
import ./input/sources { Sources }

// Each level is a chain of 100 files of a kilobyte, all of which use one common material. The first
// level ships, and a pattern matches the last file of every fifth level.
pub fn studio(levels: Int) -> Sources {
  var made = Sources { files: "Assets/Art/common.mat 1000\n", shipped: path(0, 0) }
  for level in 0..levels {
    for part in 0..100 {
      made.files.add("{path(level, part)} 1000\n")
      made.references.add("{path(level, part)} -> Assets/Art/common.mat\n")
      if part > 0 {
        made.references.add("{path(level, part - 1)} -> {path(level, part)}\n")
      }
    }

    if level % 5 == 0 { made.patterns.add("Levels/Level_{level}/%s_99\n") }
  }

  made
}

fn path(level: Int, part: Int) -> Text { "Assets/Levels/Level_{level}/Props/Piece_{part}.prefab" }

// Each of 1,000 scenes refers to the 49 files in a folder of its own, and only the first ships.
// In `used`, an N stands for the scene's number.
pub fn scenes_with_folders(used: Str) -> Sources {
  var made = Sources {
    files: "boot.scene 1\n",
    references: "boot.scene -> levels/l1.scene\n",
    shipped: "boot.scene",
  }

  for level in 1..=1000 {
    made.files.add("levels/l{level}.scene 1\n")
    for part in 0..49 { made.files.add("art/l{level}/{part}.png 10\n") }
    made.references.add("levels/l{level}.scene -> {used.replace("N", "{level}")}\n")
  }

  made
}

// Each of 200 scenes uses 115 of the 120 textures in its folder, and the first 150 ship. Every file
// has a .meta, and so does every folder below Assets.
pub fn unity_game(endings: Str) -> Sources {
  var made = Sources { files: "Assets/Art.meta 1\nAssets/Levels.meta 1\n", endings }
  for level in 1..=200 {
    (scene, folder) = ("Assets/Levels/L{level}.unity", "Assets/Art/L{level}")
    textures = List.filled_by(120, at => "{folder}/T{at}.png")
    made.files.add("{folder}.meta 1\n")
    for file in [scene] + textures { made.files.add("{file} 1000\n{file}.meta 1\n") }
    made.references.add("{scene} -> {textures[..115].join(", ")}\n")
    if level <= 150 { made.shipped.add("{scene}\n") }
  }

  made
}
