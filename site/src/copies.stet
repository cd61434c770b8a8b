// A copy is a file with all the work in it. The division follows from that, as it does on a reload.
import crc
import json { Json }
import ./worksheet { Worksheet }

const file_kind = "Share Alike copy"

// A changed digit would still read as good work, so the checksum is what shows such damage.
data CopyFile { kind: Text, checksum: u32, work: json.RawJson }
CopyFile is Json { is_saved = true }

pub table BadCopy | message: Str {
  not_a_copy      | "That file isn't a copy that this page saved."
  damaged         | "That copy is damaged."
  breaks_rules    | "That copy breaks this page's rules, or was saved by a newer version of it."
}

pub fn write_copy(sheet: Worksheet) -> Text { sealed(json.encode_raw(sheet)) }

pub fn read_copy(text: Str) -> Worksheet {
  claim if succeeds { result.club() is not none }

  file = json.try_decode<CopyFile>(text) else {
    fail if text.contains(file_kind) { BadCopy.damaged } else { BadCopy.not_a_copy }
  }

  if file.kind != file_kind { fail BadCopy.not_a_copy }
  if file.checksum != checksum_of(file.work) { fail BadCopy.damaged }

  // A field that this build doesn't know may be a part of the record, and mustn't be dropped.
  sheet = json.decode_strict<Worksheet>(file.work.text()) catch _ { fail BadCopy.breaks_rules }
  if sheet.club() is none { fail BadCopy.breaks_rules }
  sheet
}

fn sealed(work: json.RawJson) -> Text {
  json.encode(CopyFile { kind: file_kind, checksum: checksum_of(work), work })
}

fn checksum_of(work: json.RawJson) -> u32 { crc.crc32(0, work.json()) }
