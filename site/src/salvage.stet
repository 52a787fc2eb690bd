// Reads a damaged save one case at a time, so that only what can't be read is lost.
import json
import ./cases { CaseId }
import ./cast { listed }
import ./shelf { CaseFile }

// `notice` tells the player what was lost, and is none if nothing was.
pub data Salvage { files: Map<Text, CaseFile> = Map(), latest: Text = "", notice: Text? = none }

pub fn salvage(text: Str) -> Salvage {
  salvage_cases(text) catch _ {
    Salvage {
      notice: "Your saved games couldn't be read, so every case starts afresh, with no stars.",
    }
  }
}

// Fails unless the cases can be told apart.
fn salvage_cases(text: Str) -> Salvage {
  save = json.parse_with(text, json.Options { allow_duplicates: true, keep_deeper_raw: true })
  var files = Map<Text, CaseFile>(), unread = Set<Text>()
  for record in save.at("files").entries() {
    match json.try_decode<CaseFile>(record.value.json()) {
      some(file) => files[record.name] = file
      none => { unread.add(record.name) }
    }
  }

  lost = unread.keys().filter_map(slug => CaseId.parse(slug)).filter(id => not files.has(id.slug()))
  Salvage { files, latest: save.at("latest").as_text() else "", notice: notice_of(lost) }
}

fn notice_of(lost: [CaseId]) -> Text {
  names = listed(lost.map(id => id.title()))
  match lost.size {
    0 => "Part of your save was damaged, and has been set aside. Every case that could be read is kept."
    1 => "{names} couldn't be read, so it starts afresh, without its answers, sketch or stars. Any other cases are as you left them."
    else => "{names} couldn't be read, so they start afresh, without their answers, sketches or stars. Any other cases are as you left them."
  }
}
