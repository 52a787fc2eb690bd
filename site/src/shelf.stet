// What's kept in the browser: a file for each case that has been started.
import json { Json }
import storage
import ./cases { CaseId, first_case }
import ./inquiry { Move }
import ./timeline { Timeline }

pub data CaseFile {
  moves: List<Move> = [],
  sketch: Timeline? = none,
  // This is none until the case has been closed, and outlasts starting it over.
  best_stars: Int? = none,
}

pub CaseFile is Json

// Files are kept by their case's slug, and `latest` is the one that was last worked on.
data Shelf { files: Map<Text, CaseFile> = Map(), latest: Text = "" }
Shelf is Json

live saved = storage.slot("who-left-the-queue", Shelf {})

pub live latest = CaseId.parse(@saved.value.latest) else first_case

pub live filed_cases = @saved.value.files.keys().filter_map(slug => CaseId.parse(slug))

pub fn file_of(id: CaseId) -> CaseFile { @saved.value.files.get(id.slug()) else CaseFile {} }

pub fn change_file<R: Owned>(id: CaseId, change: pure fn(edit CaseFile) -> R) -> R {
  @saved.change(shelf => {
    shelf.latest = id.slug()
    change(edit shelf.files.get_or_insert(id.slug(), CaseFile {}))
  })
}
