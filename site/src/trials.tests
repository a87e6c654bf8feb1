// Small projects with sidecars, which tests of the rules and of the page share.
import ./input/sources { Sources }

pub const rocks = Sources {
  files: """
    boot.scene 1
    boot.scene.meta 2
    sea.png 40
    sea.png.meta 4
    old.scene 100
    old.scene.meta 8
    rock.png 500
    rock.png.meta 16
    gone.png.meta 32
    """,
  references: "boot.scene -> sea.png\nold.scene -> rock.png",
  shipped: "boot.scene",
  endings: ".meta",
}
