# Reviews

## 2027-01-09, of 61149b2

I drove the built page in Chromium, and ran some of its shell scripts on real folders. I tried 40 ways
to write a pattern, odd names and sizes, a path listed twice, 900 TB, held keys, two tabs, full storage,
damaged saved lists, and newer lists followed by the old ones. At 50,000 files I tried one circle, one
shared file, one line of references, 500 patterns, 100,000 warnings, and 210 decisions after deleting a
folder. Each of those built in under four seconds. I saw no proved rule broken, and no fault in the
folder button.

### Bugs, worst first

**1. A file that a line of code loads isn't marked doubtful, if another string comes before `{` or `->`.**

- Input: the files are `boot.scene 1`, `ui/hard.png 20` and `sfx/alarm_1.wav 50`. The reference is
  `boot.scene -> ui/hard.png`, and `boot.scene` ships. The pattern is any one of these, in the style of
  Go, Rust or Swift, then Kotlin, then Java:

      if mode == "hard" { play("sfx/alarm_" + n) }
      "hard" -> play("sfx/alarm_$n.wav")
      case "hard" -> play("sfx/alarm_" + n);

- Right answer: alarm_1.wav is doubtful, and D asks first. SPEC.md says that a match is always marked, and
  README.md says that each string that isn't joined starts another name. It is marked if the first line
  has brackets round its condition.
- What it did: alarm_1.wav is in the queue with no mark, and there's no warning. With the first line,
  which the Project screen shows as just `*hard*`, D deleted it with no question, and the removal list
  has no "Doubtful" comment. `clip = if mode == "hard" { "sfx/alarm_" + n } else { "sfx/x.wav" }`
  misses it too.

**2. If the saved lists can't be read, nothing says so, and pasting them in again erases every decision.**

- Input: build `boot.scene 1`, `keep.png 50`, `old.png 40` and `c.png 9`, with `boot.scene` shipped,
  keep.png kept and old.png deleted. Cut the saved lists short (in a page test, `store_file` the first 30
  bytes of `sources/current`), and reload. Choose **Paste in your own project**, and build the same lists.
- Right answer: the page says that the saved project couldn't be read, as it does for damaged decisions.
  The decisions are intact, so they carry over, or at least aren't erased without a word. README.md says
  that a kept file stays kept, and that a build asks before it forgets a deletion.
- What it did: it opened on Lanternfall, as on a first visit, with the decisions still saved. The build
  then replaced them with none, with no question or notice. keep.png was first in the queue, and the
  removal list was empty.

**3. A wildcard reference in each of 1,000 scenes freezes the page for a minute, and then it panics.**

- Input: `boot.scene 1` ships. For each N from 0 to 999, the files have `lN/a.scene 1` and `lN/t0.png 5`
  to `lN/t48.png 5`, and the references have `lN/a.scene -> *.png`.
- Right answer: a queue of 1,000 scenes that share 49,000 files, or a prompt error that names the lines
  to change. The lists are allowed, and README.md warns only that they're slow.
- What it did: after 55 seconds it said "Something went wrong", built nothing and named no line. The
  console has `RangeError: Invalid array length`. With just 400 of those references, the build took 80
  seconds. With 300 it took 40, and a reload froze the page for another 25.

**4. The removal list names a file that doesn't exist, if the real name ends in white space.**

- Input: what README.md's `find` command prints for a folder with `boot.scene` and either `notes.txt `
  (with a last space) or `art/Icon` and a carriage return, which is how macOS names a folder's icon.
  Delete that file's cluster, and run the shell script.
- Right answer: the script removes that file, or the line is pointed out when the lists are read.
- What it did: with no warning, it wrote `rm -- notes.txt` or `rm -- art/Icon`. That failed with "No such
  file or directory", which stops the script.

### For the owner to decide

Each of these looks deliberate, or is a gap that README.md names. I saw each, and each could hurt a user.

- **A wrapped reference offers files that the game uses.** With `boot.scene,b.png,` and then
  `c.png,d.png`, both c.png and d.png are offered with no warning, though the first line ends in a comma.
- **A later argument that's only the start of a name marks nothing.** With bug 1's lists,
  `play("hard", "sfx/alarm_", n)` leaves alarm_1.wav unmarked, with no warning.
- **A pattern that names a folder without its last slash doesn't mark what's inside,** unlike a shipped
  line or a reference. `ui/icons` leaves `ui/icons/a.png` unmarked. If there's a `ui/icons.meta`, that
  counts as a match, so there's no warning either.
- **A regular expression marks nothing.** `sfx/step_\d+\.wav` leaves step_1.wav unmarked, with a warning.
- **One mistaken build can empty the removal list for good.** Ship `*`, build, and then put the old
  shipped line back. Every deletion is gone, and there was no question and is no Undo.
- **Two tabs that edit one list lose an edit silently.** One ships c.png and builds, and then the other
  ships d.png and builds. c.png is offered again.
- **A script may not name the file as it is on disk.** If the file list writes the project's top as a
  slash, the script has `rm -- /art/old.png`, which is outside the project. A Linux file that's called
  `art\old.png` becomes `rm -- art/old.png`. Both failed and stopped the script.
- **One file under two spellings counts twice.** `/art/old.png 500` and `art/old.png 500` free 1,000
  bytes, with no warning, though a slash at the start is ignored in other names.

## 2027-01-09, of 2258cdc

This looked where the review above didn't, and its four bugs weren't tried again. I drove the built page
in Chromium, and ran some scripts on real folders. I tried names that look like comments or sizes, CSV,
`du`, UTF-16, one project inside another, 30 more lines of code, keys behind dialogs, a frozen tab, the
Back button, a reload straight after a click, and each screen at 50,000 files. I also made 2,362 random
moves in about 280 small projects with sidecars and circles, against a model written apart from the code.
The queue, marks, questions, folder button, Undo and script order all agreed with it.

### Bugs, worst first

**1. Files that the game uses are offered, if a folder at the top has a name like `# Main`.**

- Input: the files are `./boot.scene 1`, `./# Main/town.scene 40` and `./art/rock.png 500`, or what
  README.md's `find` command prints for them. `boot.scene` ships, and the references are:

      boot.scene -> # Main/town.scene
      # Main/town.scene -> art/rock.png

- Right answer: an empty queue, by SPEC.md's first rule, or else an error on the second line. That line
  starts with a listed file, and neither README.md nor the page says that a pasted line can be a comment.
  The queue is empty if the line starts with `./`.
- What it did: it offered rock.png with no warning, and D wrote `rm -- art/rock.png`. With no reference
  to town.scene, the shipped lines `boot.scene` and `# Main/` offer it too, though README.md calls it
  proved that every file that a shipped line covers is shipped. The file line `# Main/old.png 40` also
  vanishes with no warning.

**2. A loaded file isn't marked doubtful, if its name is inside a method call on another string.**

This is like bug 1 above, but these lines have no `{` or `->`.

- Input: the files are `boot.scene 1`, `sprite.gd 2` and `icons/item_axe.png 50`. The reference is
  `boot.scene -> sprite.gd`, and `boot.scene` ships. The pattern is this line of GDScript:

      $"Sprite".set_texture(load("res://icons/%s.png" % n))

- Right answer: item_axe.png is doubtful, and D asks first. README.md says that each string that isn't
  joined starts another name. It is marked if the line is `$"Sprite".texture = load(…)`.
- What it did: it read the line as just `*sprite*`. There was no mark or warning, and D deleted the file
  with no question. With `__init__.py` in place of sprite.gd, Python's
  `"_".join(["icons/item", n]) + ".png"` does the same, and is read as `_*`.

**3. In a comma-separated file list, digits of a path are taken into the size.**

- Input: `boot.scene` ships and uses a.png. The files are `1,boot.scene`, `2,a.png`,
  `2048,010 Intro/sky.png` and `90000,art/big.png`. Delete sky.png's cluster.
- Right answer: `010 Intro/sky.png` frees 2,048 bytes, and comes after big.png. Or the line is an error,
  as `300 b side.ogg` is. Every other line has a comma after its size, and `2048,010` isn't how thousands
  are written.
- What it did: with no warning, sky.png came first at 2 MB. The script says that it frees 2,048,010 bytes,
  and has `rm -- Intro/sky.png`, which is another path. With sizes last, `data/Level 2,512` likewise
  becomes `data/Level` at 2,512 bytes. And `"12"" vinyl.png",30`, which is how a spreadsheet writes
  `12" vinyl.png`, keeps all four quotes in its path.

**4. References such as `**/rock.png` freeze the page for a minute and a half, though each covers one file.**

- Input: `boot.scene 1` ships. There are 50,000 more files, from
  `Assets/Art/Levels/level_000/Textures/tex_00000.png` on, with 100 in each level. Each of the first
  25,000 uses the one that's 25,000 later, as `**/tex_25000.png`. That's the way to write references for an
  engine that finds files by name alone.
- Right answer: a queue in seconds. The same references with whole paths take one second. README.md only
  warns of names that cover many files, as in bug 3 above.
- What it did: the build took 87 seconds, and a reload took 44. With 3,000 such references they took 12
  and 6. The totals were right.

**5. The shell script can't remove a very large circle.**

- Input: bug 4's files, where each of the 50,000 uses the next, and the last uses the first. Delete the
  cluster, and run the shell script on Linux, in a folder that has those files.
- Right answer: the files are removed, or the page says that the step is too long for a shell.
- What it did: it wrote one command of 2.5 MB. That failed with `rm: Argument list too long`, and
  removed nothing.

### For the owner to decide

I saw each of these. Each may be deliberate, but could hurt a user.

- **`res://` in a project inside another means only the outer one's top.** If demo/main.tscn ships, and
  both icon.svg and demo/icon.svg are listed, `demo/main.tscn -> res://icon.svg` offers demo/icon.svg with
  no warning. Written as `icon.svg` or `/icon.svg`, the name protects both.
- **A deletion carries over to a different file at the same path.** Delete `src/logo.psd 90`, and build a
  list that has `src/logo.psd 77000000`. It's still on the removal list, with no question or notice.
- **A kept file that moves is offered again with no notice.** Keep art/logo.psd, and build a list that has
  src/logo.psd in its place. A build only asks about deletions that it can't find.
- **Ctrl+Z on the Project screen takes back a keep unseen.** Keep a cluster, edit a list, choose **Discard
  changes**, and press Ctrl+Z to get the edit back. That screen says nothing, and the cluster is in the
  queue again.
- **An empty folder is offered as a file, and stops the script.** That happens with what `du -ab` prints,
  whose other folders are left out. `rm -- art/empty` failed with "Is a directory". Even
  `art/empty/ 4096`, with its slash, is read as a file.
- **The git script stops at the first file that git doesn't track,** and README.md's `find` command lists
  those files too.
- **A list that's opened from a file with only carriage returns is one line,** though its field shows
  several. If the references start with `# exported`, they're all dropped with no warning.
- **Two more kinds of pattern mark nothing, with a warning:** Swift's `"sfx/step_\(n).wav"`, and a module's
  name with dots, as in Lua's `require("sfx." .. n)`.
