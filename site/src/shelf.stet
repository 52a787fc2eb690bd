// What's kept in the browser: a file for each case that has been started.
import json { Json }
import storage
import ./cases { CaseId, first_case }
import ./inquiry { Move }
import ./pencil { Guesses }
import ./salvage { Salvage, salvage }
import ./timeline { Timeline }

pub data CaseFile {
  moves: List<Move> = [],
  sketch: Timeline? = none,
  guesses: Guesses = Map(),
  // This is none until the case has been closed, and outlasts starting it over.
  best_stars: Int? = none,
}

pub CaseFile is Json

// Files are kept by their case's slug, and `latest` is the one that was last worked on.
data Shelf { files: Map<Text, CaseFile> = Map(), latest: Text = "" }
Shelf is Json

const save_key = "who-left-the-queue"

// While the save can't be read whole, what's salvaged stands in for it. The next change saves that,
// and the slot keeps the old text under another key. The stand-in has no `latest`, so that even
// asking an old question again is a change.
var salvaged = salvage_if_damaged()
live saved = storage.slot(save_key, Shelf { files: @salvaged.files })

// The slot itself reports no change if it could read nothing before it, and nothing after.
live other_tabs = storage.watch(save_key, on.outside_change: catch_up())

pub live damage_notice = @salvaged.notice

pub live latest = CaseId.parse(@saved.found?.latest else @salvaged.latest) else first_case

pub live filed_cases = @saved.value.files.keys().filter_map(slug => CaseId.parse(slug))

pub fn file_of(id: CaseId) -> CaseFile { @saved.value.files.get(id.slug()) else CaseFile {} }

pub fn change_file<R: Owned>(id: CaseId, change: pure fn(edit CaseFile) -> R) -> R {
  // This tab may have missed the save that did the damage.
  catch_up()
  @saved.change(shelf => {
    shelf.latest = id.slug()
    change(edit shelf.files.get_or_insert(id.slug(), CaseFile {}))
  })
}

// Reads the newest save, and looks for damage in it.
pub fn catch_up() {
  @saved.read_again()
  @salvaged = if @saved.is_unreadable { salvage_if_damaged() } else { Salvage {} }
}

fn salvage_if_damaged() -> Salvage {
  text = Storage.get(:local, save_key) else return Salvage {}
  if json.try_decode<Shelf>(text) is none { salvage(text) } else { Salvage {} }
}
