// Small graphs for generated tests, and a slow, plain way to search them.
import ./links { Links, Reference }
import ./patterns { Pattern }
import ./project { Asset, Project }
import ./sidecars { Sidecars }

pub const file_count = 9

pub type SomeFile = Int where 0 <= it < file_count

pub fn links_of(count: Size, pairs: [(Size, Size)]) -> Links {
  Links(count, pairs.map(((from, to)) => Reference { from, to }))
}

pub fn drawn_links(pairs: [(SomeFile, SomeFile)]) -> Links {
  Links(file_count, pairs.map(((from, to)) => Reference { from, to }))
}

// `result[a][b]` says whether a is b, or leads to it by any chain of references.
pub fn closure(pairs: [(SomeFile, SomeFile)]) -> List<List<Bool>> {
  var leads = List.filled_by(file_count, a => List.filled_by(file_count, b => a == b))
  for (from, to) in pairs { leads[from][to] = true }
  for via in 0..file_count {
    for a in 0..file_count {
      for b in 0..file_count {
        if leads[a][via] and leads[via][b] { leads[a][b] = true }
      }
    }
  }

  leads
}

pub fn no_sidecars(count: Size) -> Sidecars {
  Sidecars(
    links_of(count, []),
    links_of(count, []),
    List.filled(count, false),
    List.filled(count, (0, 0)),
  )
}

// File n is called "fn", and has 2^n bytes, so that a total shows just which files are in it.
pub fn project_of(take links: Links, shipped: [Int], patterns: [Str]) -> Project {
  assets = List.filled_by(links.file_count(), file => {
    Asset { path: "f{file}", bytes: 1 << file, is_shipped: shipped.has(file) }
  })

  Project(assets, links, no_sidecars(assets.size), patterns.map(written => Pattern(written)))
}
