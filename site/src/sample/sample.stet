// Lanternfall, a made-up game, which the page shows until someone pastes in their own.
import ../input/sources { Sources }

const files: Str = embed "files.txt"
const references: Str = embed "references.txt"
const patterns: Str = embed "patterns.txt"

pub const lanternfall = Sources { files, references, shipped: "game/boot.scene\n", patterns }
