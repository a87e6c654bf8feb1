// Small projects that tests of the rules and of the page share.
import ./input/sources { Sources }

pub const two_leftovers = Sources {
  files: "boot.scene 1\na.png 20\nold.png 7",
  shipped: "boot.scene",
}

pub const one_in_use = Sources {
  files: "main.scene 1\nrock.png 20\nold.png 300\nolder.png 4000",
  references: "main.scene -> rock.png",
  shipped: "main.scene",
}

pub const five_files = Sources {
  files: "boot.scene 1\na.png 2\nb.png 30\nc.png 400\nold.png 7",
  references: "boot.scene -> a.png",
  shipped: "boot.scene",
}

// The same file list without b.png and c.png.
pub const three_files = "boot.scene 1\na.png 2\nold.png 7"

pub const rock_folders = Sources {
  files: """
    boot.scene 1
    art/rocks/a.png 20
    art/rocks/big/b.png 300
    art/rocks_old/c.png 4
    art/old.scene 5
    """,
  shipped: "boot.scene",
}

// The rest have sidecars.
pub const rocks = Sources {
  files: """
    boot.scene 1
    boot.scene.meta 2
    sea.png 40
    sea.png.meta 4
    old.scene 100
    old.scene.meta 8
    rock.png 500
    rock.png.meta 16
    gone.png.meta 32
    """,
  references: "boot.scene -> sea.png\nold.scene -> rock.png",
  shipped: "boot.scene",
  endings: ".meta",
}

pub const imports = Sources {
  files: """
    boot.scene 1
    hero.fbx 300
    hero.fbx.meta 2
    skin.mat 40
    Skin.mat.META 4
    a.png.import.meta 1
    a.png.import 60
    a.png 50
    """,
  references: "boot.scene -> hero.fbx\nhero.fbx.meta -> skin.mat\na.png.import -> a.png",
  shipped: "boot.scene",
  endings: ".meta\n.import",
}

pub const folders = Sources {
  files: """
    boot.scene 1
    art.meta 2
    art/sea.png 40
    art/old.meta 4
    art/old/a.png 500
    art/old/a.png.meta 8
    art/old/b.png 70
    """,
  references: "boot.scene -> art/sea.png",
  shipped: "boot.scene",
  endings: ".meta",
}

pub const footsteps = Sources {
  files: """
    boot.scene 1
    old.scene 100
    old.scene.meta 2
    sfx.meta 4
    sfx/step_1.wav 50
    sfx/step_1.wav.meta 8
    """,
  references: "old.scene -> sfx/step_1.wav",
  shipped: "boot.scene",
  patterns: "sfx/step_\{n}.wav",
  endings: ".meta",
}

pub const materials = Sources {
  files: "boot.scene 1\na.mat.meta 1\na.mat 10\nb.mat.meta 2\nb.mat 20",
  references: "a.mat -> b.mat\nb.mat.meta -> a.mat",
  shipped: "boot.scene",
  endings: ".meta",
}
