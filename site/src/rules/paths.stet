// Tools spell one path in several ways, and a reference that's missed for its spelling would put a
// file that's in use in the queue.
import unicode

// Writes a path with forward slashes, and without Godot's "res://" or steps such as "./".
pub fn tidy(path: Str) -> Text {
  claim if not path.has('\n') { not result.has('\n') }

  slashed = path.trim_prefix("res://").replace(`\`, "/")
  var parts = List<Str>()
  for part in slashed.split('/') {
    invariant if not path.has('\n') {
      every it in _rest.remaining() { not it.has('\n') }
    }

    invariant if not path.has('\n') {
      every it in parts { not it.has('\n') }
    }

    if part == ".." and parts.last() is some(parent) and parent != ".." {
      _ = parts.pop()
    } else if part != "" and part != "." {
      parts.push(part)
    }
  }

  if slashed.starts_with("/") { "/{parts.join("/")}" } else { parts.join("/") }
}

// Paths that could be the same file on some machine have the same key. Some tools write a slash for
// the project's top, and others don't.
pub fn key(path: Str) -> Text {
  unicode.fold_simple(unicode.nfc(tidy(path).trim_prefix("/")))
}

pub fn name(path: Str) -> Str { path.cut_last('/').1 else path }

// The folder that a file is in, with its last slash. It's empty for a file at the top.
pub fn folder(path: Str) -> Str { path.trim_suffix(name(path)) }

// The names of a file's folders from the top down, and then its own.
pub fn steps(path: Str) -> List<Str> { path.trim_prefix("/").split('/').list() }

pub spec fn has_folders_of(folders: Set<Text>, path: [u8]) -> Bool {
  every at in 0..path.size {
    if path[at] == '/' {
      any folder in folders { folder == path[..at] }
    }
  }
}

// Every folder that these files are in, without its last slash. The top one has an empty path.
pub fn folders_of(file_paths: [Text]) -> Set<Text> {
  claim result.has("")
  claim every path in file_paths { has_folders_of(result, path) }

  var folders = Set<Text>.of([""])
  for done, path in file_paths {
    invariant every folder in folders { has_folders_of(folders, folder) }
    invariant every earlier in file_paths[..done] { has_folders_of(folders, earlier) }

    var inner = path[..]
    while inner.cut_last('/') is (parent, some(_)) and not folders.has(parent) {
      invariant inner.size <= path.size and inner == path.bytes[..inner.size]
      invariant every at in inner.size..path.size {
        if path[at] == '/' {
          any folder in folders { folder == path.bytes[..at] }
        }
      }

      invariant every folder in folders {
        has_folders_of(folders, folder)
          or (inner.size <= folder.size <= path.size and folder == path.bytes[..folder.size])
      }

      invariant every earlier in file_paths[..done] { has_folders_of(folders, earlier) }

      folders.add(parent)
      inner = parent
    }
  }

  folders
}

expect tidy(`.\art\\old\..\Rock.png`) == "art/Rock.png"
expect tidy("/game/./a.png") == "/game/a.png" and tidy("../../a.png") == "../../a.png"
expect key("res://Art/E\u{301}pe\u{301}e.PNG") == "art/épée.png"
expect (folder("art/old/a.png"), name("art/old/a.png")) == ("art/old/", "a.png")
expect (folder("a.png"), name("a.png")) == ("", "a.png")
